package turnorder

import (
	"encoding/json"
	"fmt"
	"reflect"
	"unicode/utf8"
)

// encode writes a request as JSON. It refuses a string that isn't valid UTF-8, since json.Marshal
// would silently turn that into a different name.
func encode(request any, reason Reason) ([]byte, error) {
	if text, found := findInvalidString(reflect.ValueOf(request)); found {
		return nil, &Refusal{Reason: reason, Message: fmt.Sprintf("%q isn't valid UTF-8", text)}
	}
	return json.Marshal(request)
}

// Requests are made of structs, slices, strings, numbers and bools.
func findInvalidString(value reflect.Value) (text string, found bool) {
	switch value.Kind() {
	case reflect.String:
		return value.String(), !utf8.ValidString(value.String())
	case reflect.Slice:
		for at := 0; at < value.Len() && !found; at++ {
			text, found = findInvalidString(value.Index(at))
		}
	case reflect.Struct:
		for at := 0; at < value.NumField() && !found; at++ {
			text, found = findInvalidString(value.Field(at))
		}
	}
	return text, found
}
