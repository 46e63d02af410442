// Rejoins the pages of one credit or one amendment.

import ./page { Field, Line, Page, is_heading_tag }

// The fields that hold clauses. Only these may continue from one page to the next.
pub table Narrative         | credit_tag: Str | amendment_tag: Str {
  goods                     | "45A"           | "45B"
  documents                 | "46A"           | "46B"
  conditions                | "47A"           | "47B"
  beneficiary_payment_terms | "49G"           | "49M"
  bank_payment_terms        | "49H"           | "49N"
}

// The tag that a field has in the terms in force.
pub spec fn credit_tag(tag: Str) -> Str {
  match tag {
    "45B" => "45A"
    "46B" => "46A"
    "47B" => "47A"
    "49M" => "49G"
    "49N" => "49H"
    else => tag
  }
}

pub spec fn holds_clauses(tag: Str) -> Bool {
  credit_tag(tag) is "45A" | "46A" | "47A" | "49G" | "49H"
}

pub fn Narrative.of_tag(tag: Str) -> Narrative? {
  claim (result is not none) == holds_clauses(tag)
  claim if result is some(narrative) { narrative.credit_tag == credit_tag(tag) }

  try Narrative.all.first_where(each => each.credit_tag == tag or each.amendment_tag == tag)
}

pub type PageProblem =
  | missing(page: Int, page_count: Int)
  | two_versions(Int)
  | two_dates
  | repeated(Text)

pub PageProblem is Shown {
  fn text(self) -> Text {
    match self {
      :missing(page, page_count) => "page {page} of {page_count} is missing"
      :two_versions(page) => "the pages disagree, at page {page}"
      :two_dates => "the pages disagree, on the date in field 30"
      :repeated(tag) => "field {tag} comes twice"
    }
  }
}

spec fn has_page(pages: [Page], number: Int) -> Bool {
  any page in pages { page.heading.page == number }
}

// Whether every page that any of them announces is there.
pub spec fn is_complete(pages: [Page]) -> Bool {
  every page in pages {
    every before in 0..page.heading.page_count { has_page(pages, before + 1) }
  }
}

spec fn date_of(page: Page) -> [u8]? {
  if page.heading.amendment is none { return none }
  field = try page.fields.filter(each => each.tag == "30").first()
  (try field.lines.first()).text.bytes.trim()
}

// Whether an amendment's pages all give the same date, if they give any.
spec fn have_one_date(pages: [Page]) -> Bool {
  every page in pages {
    every other in pages {
      if date_of(page) is some(date) and date_of(other) is some(other_date) { date == other_date }
    }
  }
}

// Whether they all give one total and one date, and any two with the same number are the same.
spec fn agree(pages: [Page]) -> Bool {
  have_one_date(pages) and every page in pages {
    page.heading.page_count >= 1 and every other in pages {
      page.heading.page_count == other.heading.page_count
        and (page.heading.page != other.heading.page or page == other)
    }
  }
}

// Whether `ordered` is the pages from first to last, with each one once.
spec fn is_page_order(pages: [Page], ordered: [Page]) -> Bool {
  (every at, page in ordered { page.heading.page == at + 1 and pages.has(page) })
    and every page in pages {
      if 1 <= page.heading.page <= page.heading.page_count { ordered.has(page) }
    }
}

spec fn below_heading(page: Page) -> List<Field> {
  page.fields.filter(field => field.tag is not "20" | "21" | "23" | "26E" | "27" | "30")
}

spec fn lines_under(tag: Str, parts: [Field]) -> [Line] {
  parts.filter(part => credit_tag(part.tag) == credit_tag(tag)).flat_map(part => part.lines)
}

// Whether there's one field for each tag, with all the lines that the parts have under it, in
// order.
spec fn is_joined(parts: [Field], joined: [Field]) -> Bool {
  (every part in parts {
    any field in joined { credit_tag(field.tag) == credit_tag(part.tag) }
  })
    and every at, field in joined {
      field.lines == lines_under(field.tag, parts)
        and (any part in parts { part.tag == field.tag })
        and every earlier in 0..at { credit_tag(joined[earlier].tag) != credit_tag(field.tag) }
    }
}

// Returns the fields of all the pages, apart from their headings. The pages may be in any order,
// and a page may have been sent more than once.
pub fn join_pages(pages: [Page]) -> List<Field> fails PageProblem {
  require not pages.is_empty()

  claim if succeeds { is_complete(pages) and have_one_date(pages) }
  claim if is_complete(pages) and agree(pages) { succeeds or fails :repeated(_) }
  claim if succeeds {
    any ordered: List<Page> {
      is_page_order(pages, ordered)
        and is_joined(ordered.flat_map(page => below_heading(page)), result)
    }
  }

  ordered = in_page_order(pages)
  if have_two_dates(pages) { fail :two_dates }

  parts = ordered.flat_map(page => page.fields.filter(field => not is_heading_tag(field.tag)))
  var joined = List<Field>()
  for at, part in parts {
    invariant is_joined(parts[..at], joined)

    join_field(edit joined, part)
  }

  joined
}

fn in_page_order(pages: [Page]) -> List<Page> fails PageProblem {
  claim if succeeds { is_complete(pages) and is_page_order(pages, result) }
  claim if not pages.is_empty() and is_complete(pages) and agree(pages) { succeeds }

  var page_count = 1
  for at, page in pages {
    invariant every done in pages[..at] { done.heading.page_count <= page_count }

    invariant page_count == 1 or any done in pages { done.heading.page_count == page_count }

    page_count = max(page_count, page.heading.page_count)
  }

  var ordered = List<Page>()
  for before in 0..page_count {
    invariant ordered.size == before
      and every at, done in ordered { done.heading.page == at + 1 and pages.has(done) }

    invariant every each in pages {
      if 1 <= each.heading.page <= before { ordered[each.heading.page - 1] == each }
    }

    number = before + 1
    page =
      pages.first_where(each => each.heading.page == number) else fail :missing(number, page_count)
    has_rival = pages.any(other => other.heading.page == number and other != page)
    if has_rival or page.heading.page_count != page_count { fail :two_versions(number) }
    ordered.push(page)
  }

  ordered
}

fn have_two_dates(pages: [Page]) -> Bool {
  claim result == not have_one_date(pages)

  dated = pages.first_where(page => amendment_date(page) is not none) else return false
  pages.any(page => amendment_date(page) is some(date) and date != amendment_date(dated))
}

fn amendment_date(page: Page) -> Str? {
  claim result?.bytes == date_of(page)

  if page.heading.amendment is none { return none }
  field = try page.fields.first_where(each => each.tag == "30")
  (try field.lines.first()).text.trim()
}

fn join_field(edit joined: List<Field>, field: Field) fails PageProblem {
  // Before 2018, a credit's 45A went on as 45B, and some banks still write it so.
  narrative = Narrative.of_tag(field.tag)
  at = joined.find_where(earlier => {
    earlier.tag == field.tag
      or (narrative is not none and Narrative.of_tag(earlier.tag) == narrative)
  }) else return joined.push(field)

  if narrative is none { fail :repeated(field.tag) }
  joined[at].lines.extend(field.lines)
}
