Letter of credit HH27-00418: terms in force
ATTENTION: these terms leave out 1 amendment.

Amount: USD 166665.60
Tolerance: +5% / -5%, so from 158332.32 to 174998.88
Ship by: 2027-03-25
Present within: 21 days after shipment
Expires: 2027-04-30 ADDIS ABABA

Amendment 1: applied
    > removed from 46A: "5. FUMIGATION CERTIFICATE IN 1 ORIGINAL"
  :71N:APPL
Amendment 2: HELD BACK, as field 46B removes "CERTIFICATE IN", which is in more than one place
  :31C:270104
  :22A:ISSU
  :44C:270409
  :46B:/DELETE/CERTIFICATE IN
  /ADD/CERTIFICATE, LEGALIZED, IN

40A Form of credit
  IRREVOCABLE
    > from the credit (40A, page 1)

31C Date of issue
  270104
    > from the credit (31C, page 1)

40E Applicable rules
  UCP LATEST VERSION
    > from the credit (40E, page 1)

31D Date and place of expiry
  270430ADDIS ABABA
    > from amendment 1 (31D, page 1)

50 Applicant
  BEISPIEL ROESTEREI GMBH
  HAMBURG, GERMANY
    > from the credit (50, page 1)

59 Beneficiary
  EXAMPLE COFFEE EXPORT PLC
  ADDIS ABABA, ETHIOPIA
    > from the credit (59, page 1)

32B Amount
  USD166665,60
    > from the credit (32B, page 1)
    > amendment 1 (32B, page 1) replaced "USD148147,20" with "USD166665,60"

39A Tolerance
  05/05
    > from the credit (39A, page 1)

41D Available with
  ANY BANK IN ETHIOPIA
  BY NEGOTIATION
    > from the credit (41D, page 1)

44E Port of loading
  DJIBOUTI
    > from the credit (44E, page 1)

44F Port of discharge
  HAMBURG
    > from the credit (44F, page 1)

44C Latest date of shipment
  270325
    > from the credit (44C, page 1)

45A Description of goods
  360 BAGS OF WASHED ARABICA COFFEE, SIDAMO GRADE 2, FOB DJIBOUTI
    > from the credit (45A, page 1)
    > amendment 1 (45B, page 1) replaced "320 BAGS" with "360 BAGS"

46A Documents required
  1. SIGNED COMMERCIAL INVOICE IN 3 ORIGINALS AND 2 COPIES
    > 3 originals, 2 copies
    > from the credit (46A, page 1)
  2. FULL SET (3/3) OF CLEAN ON BOARD BILLS OF LADING MADE OUT TO
  ORDER, MARKED FREIGHT COLLECT, PLUS 2 NON-NEGOTIABLE COPIES
    > full set of 3 originals, 2 copies
    > from the credit (46A, page 1)
  3. ICO CERTIFICATE OF ORIGIN IN ONE ORIGINAL AND
  TWO (2) COPIES
    > 1 original, 2 copies
    > from the credit (46A, pages 1, 2)
  4. WEIGHT CERTIFICATE IN TRIPLICATE
    > 1 original, 2 copies (at least 1 original, by UCP 600 article 17)
    > from the credit (46A, page 2)
  6. BENEFICIARY'S CERTIFICATE STATING THAT 1 SET OF COPIES HAS
  BEEN SENT TO THE APPLICANT
    > counts not interpreted
    > from the credit (46A, page 2)
  7. PHYTOSANITARY CERTIFICATE IN 1 ORIGINAL AND 1 COPY
    > 1 original, 1 copy
    > from amendment 1 (46B, page 1)

47A Additional conditions
  +ALL DOCUMENTS MUST BE IN ENGLISH
    > from the credit (47A, page 2)
  +MOISTURE MUST NOT EXCEED
  11.5 PCT
    > from the credit (47A, page 2)

48 Period for presentation
  21
    > from the credit (48, page 1)

49 Confirmation instructions
  WITHOUT
    > from the credit (49, page 1)
