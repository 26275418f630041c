package turnorder

// #cgo CFLAGS: -I${SRCDIR}/lib
// #cgo LDFLAGS: ${SRCDIR}/lib/libturnorder.a
// #include <stdlib.h>
// #include <turnorder.h>
import "C"

import (
	"embed"
	"fmt"
	"runtime"
	"strings"
	"unsafe"
)

// Go's cache doesn't look at an archive in LDFLAGS, and `go mod vendor` skips a folder that has no
// Go in it. This makes the one notice each new build, and the other copy all of the library.
//
//go:embed lib
var _ embed.FS

// A contest is the library's side of one battle. It lives in C's memory, because the library keeps
// pointers to its heap. Each battle has a heap of its own, so a crash in one leaves the others
// alone. Only one goroutine may use it at a time.
type contest struct {
	heap   C.turnorder_Heap
	handle C.turnorder_Contest
}

func newContest(setup []byte) (*contest, error) {
	c := (*contest)(C.calloc(1, C.size_t(unsafe.Sizeof(contest{}))))
	if c == nil {
		return nil, fmt.Errorf("%w: out of memory", ErrAborted)
	}
	var result C.turnorder_ContestOrProblem
	err := try(func() C.turnorder_TryStatus {
		return C.turnorder_try_Contest_new(&c.heap, bytesOf(setup), &result)
	})
	if err == nil && result.kind != C.turnorder_ContestOrProblem_ok {
		err = c.takeProblem((*C.turnorder_Problem)(unsafe.Pointer(&result.anon0)))
	}
	if err != nil {
		c.free()
		return nil, err
	}
	c.handle = *(*C.turnorder_Contest)(unsafe.Pointer(&result.anon0))
	return c, nil
}

// Freeing the heap frees the handle's contents too.
func (c *contest) free() {
	C.turnorder_free_heap(&c.heap)
	C.free(unsafe.Pointer(c))
}

func (c *contest) status() (string, error) {
	return c.text(func(result *C.turnorder_Text) C.turnorder_TryStatus {
		return C.turnorder_try_Contest_status(&c.heap, &c.handle, result)
	})
}

func (c *contest) forecast(turns uint16) (string, error) {
	return c.text(func(result *C.turnorder_Text) C.turnorder_TryStatus {
		return C.turnorder_try_Contest_forecast(&c.heap, &c.handle, C.uint16_t(turns), result)
	})
}

func (c *contest) play(action []byte) (string, error) {
	return c.textOrProblem(func(result *C.turnorder_TextOrProblem) C.turnorder_TryStatus {
		return C.turnorder_try_Contest_play(&c.heap, &c.handle, bytesOf(action), result)
	})
}

func (c *contest) preview(request []byte) (string, error) {
	return c.textOrProblem(func(result *C.turnorder_TextOrProblem) C.turnorder_TryStatus {
		return C.turnorder_try_Contest_preview(&c.heap, &c.handle, bytesOf(request), result)
	})
}

func (c *contest) text(call func(*C.turnorder_Text) C.turnorder_TryStatus) (string, error) {
	var result C.turnorder_Text
	if err := try(func() C.turnorder_TryStatus { return call(&result) }); err != nil {
		return "", err
	}
	return c.takeText(&result)
}

func (c *contest) textOrProblem(call func(*C.turnorder_TextOrProblem) C.turnorder_TryStatus) (string, error) {
	var result C.turnorder_TextOrProblem
	if err := try(func() C.turnorder_TryStatus { return call(&result) }); err != nil {
		return "", err
	}
	if result.kind != C.turnorder_TextOrProblem_ok {
		return "", c.takeProblem((*C.turnorder_Problem)(unsafe.Pointer(&result.anon0)))
	}
	return c.takeText((*C.turnorder_Text)(unsafe.Pointer(&result.anon0)))
}

// takeText copies a result into Go's memory, and frees it.
func (c *contest) takeText(text *C.turnorder_Text) (string, error) {
	copied := stringOf(*text)
	return copied, try(func() C.turnorder_TryStatus { return C.turnorder_try_drop_Text(&c.heap, text) })
}

func (c *contest) takeProblem(problem *C.turnorder_Problem) error {
	refusal := &Refusal{Reason: Reason(stringOf(problem.reason)), Message: stringOf(problem.message)}
	err := try(func() C.turnorder_TryStatus { return C.turnorder_try_drop_Problem(&c.heap, problem) })
	if err != nil {
		return err
	}
	return refusal
}

// Why a call stopped belongs to the thread, so this stays on one.
func try(call func() C.turnorder_TryStatus) error {
	runtime.LockOSThread()
	defer runtime.UnlockOSThread()
	if call() != C.turnorder_RETURNED {
		return fmt.Errorf("%w: %s", ErrAborted, C.GoString(C.turnorder_stopped()))
	}
	return nil
}

func bytesOf(data []byte) C.turnorder_Bytes {
	return C.turnorder_Bytes{data: (*C.uint8_t)(unsafe.SliceData(data)), size: C.size_t(len(data))}
}

func stringOf(text C.turnorder_Text) string {
	return strings.Clone(unsafe.String((*byte)(unsafe.Pointer(text.data)), text.size))
}
