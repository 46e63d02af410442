package credit

// #cgo LDFLAGS: ${SRCDIR}/lib/libcredit.a
// #include <stdlib.h>
// #include "lib/credit.h"
import "C"

import (
	_ "embed"
	"fmt"
	"runtime"
	"unicode/utf8"
	"unsafe"
)

// Go's build cache doesn't look at an archive in LDFLAGS. Embedding it makes each new build count.
//
//go:embed lib/libcredit.a
var _ string

// An export is a library function that turns messages into text, or gives a Refusal error.
type export func(*C.credit_Heap, []C.credit_Text, C.credit_IntSlice, *C.credit_TextOrRefusal) C.credit_TryStatus

func headingJSON(heap *C.credit_Heap, messages []C.credit_Text, _ C.credit_IntSlice, result *C.credit_TextOrRefusal) C.credit_TryStatus {
	return C.credit_try_heading_json(heap, C.credit_Str{data: messages[0].data, size: messages[0].size}, result)
}

func termsJSON(heap *C.credit_Heap, messages []C.credit_Text, refused C.credit_IntSlice, result *C.credit_TextOrRefusal) C.credit_TryStatus {
	return C.credit_try_terms_json(heap, textSlice(messages), refused, result)
}

func termsSheet(heap *C.credit_Heap, messages []C.credit_Text, refused C.credit_IntSlice, result *C.credit_TextOrRefusal) C.credit_TryStatus {
	return C.credit_try_terms_sheet(heap, textSlice(messages), refused, result)
}

func textSlice(texts []C.credit_Text) C.credit_TextSlice {
	return C.credit_TextSlice{data: unsafe.SliceData(texts), size: C.size_t(len(texts))}
}

func intSlice(numbers []int) C.credit_IntSlice {
	wide := make([]C.int64_t, len(numbers))
	for i, number := range numbers {
		wide[i] = C.int64_t(number)
	}
	return C.credit_IntSlice{data: unsafe.SliceData(wide), size: C.size_t(len(wide))}
}

// call runs an export on a heap of its own, and copies the answer out before the heap is freed.
func call(run export, messages []string, refused []int) (string, error) {
	var pinner runtime.Pinner
	defer pinner.Unpin()
	borrowed := make([]C.credit_Text, len(messages))
	for i, message := range messages {
		if !utf8.ValidString(message) {
			return "", &Refusal{Kind: Unreadable, Reason: "the message isn't UTF-8 text", Message: i}
		}
		if message != "" {
			data := unsafe.StringData(message)
			pinner.Pin(data)
			borrowed[i] = C.credit_Text{data: (*C.char)(unsafe.Pointer(data)), size: C.size_t(len(message))}
		}
	}

	// The reason that a call stopped is kept by its thread.
	runtime.LockOSThread()
	defer runtime.UnlockOSThread()

	heap := (*C.credit_Heap)(C.calloc(1, C.sizeof_credit_Heap))
	if heap == nil {
		return "", fmt.Errorf("credit: out of memory")
	}
	defer C.free(unsafe.Pointer(heap))
	defer C.credit_free_heap(heap)

	var result C.credit_TextOrRefusal
	if run(heap, borrowed, intSlice(refused), &result) != C.credit_RETURNED {
		return "", fmt.Errorf("credit: the library stopped: %s", C.GoString(C.credit_stopped()))
	}
	if result.kind != C.credit_TextOrRefusal_ok {
		return "", copyRefusal((*C.credit_Refusal)(unsafe.Pointer(&result.anon0)))
	}
	text := (*C.credit_Text)(unsafe.Pointer(&result.anon0))
	return copyText(text.data, text.size), nil
}

func copyRefusal(from *C.credit_Refusal) *Refusal {
	name := C.credit_refusal_name(from.kind)
	refusal := &Refusal{
		Kind:    RefusalKind(copyText(name.data, name.size)),
		Reason:  copyText(from.reason.data, from.reason.size),
		Message: -1,
	}
	if from.message.is_some {
		refusal.Message = int(from.message.value)
	}
	return refusal
}

func copyText(data *C.char, size C.size_t) string {
	return string(unsafe.Slice((*byte)(unsafe.Pointer(data)), size))
}
