// Package turnorder runs a turn-based fantasy contest. It decides who acts next, resolves each
// action with all that it sets off, and returns an account that links every change to its cause.
package turnorder

import (
	"encoding/json"
	"errors"
	"sync"
)

var (
	// ErrClosed means that the battle was used after Close.
	ErrClosed = errors.New("turnorder: the battle is closed")
	// ErrAborted means that the library ran out of memory or hit a bug. That battle is lost.
	ErrAborted = errors.New("turnorder: the battle was aborted")
)

// A Refusal is the error for a setup or an action that isn't allowed. Nothing was changed.
type Refusal struct {
	Reason  Reason
	Message string
}

func (r *Refusal) Error() string { return "turnorder: " + r.Message }

type Reason string

const (
	InvalidSetup   Reason = "invalid_setup"
	InvalidRequest Reason = "invalid_request"
	BattleOver     Reason = "battle_over"
	NotYourTurn    Reason = "not_your_turn"
	Asleep         Reason = "asleep"
	Casting        Reason = "casting"
	UnknownAbility Reason = "unknown_ability"
	NotEnoughMana  Reason = "not_enough_mana"
	TargetNeeded   Reason = "target_needed"
	InvalidTarget  Reason = "invalid_target"
)

// A Battle is safe for any number of goroutines. Close it to free its memory.
type Battle struct {
	mutex   sync.Mutex
	contest *contest
}

// New starts a battle. The same setup and the same actions always give the same battle.
func New(setup Setup) (*Battle, error) {
	request, err := encode(setup, InvalidSetup)
	if err != nil {
		return nil, err
	}
	contest, err := newContest(request)
	if err != nil {
		return nil, err
	}
	return &Battle{contest: contest}, nil
}

// Close frees the battle. It does nothing the second time.
func (b *Battle) Close() {
	b.mutex.Lock()
	defer b.mutex.Unlock()
	if b.contest != nil {
		b.contest.free()
		b.contest = nil
	}
}

// Status says who acts next or who has won, and how each creature is doing.
func (b *Battle) Status() (Status, error) {
	return ask[Status](b, (*contest).status)
}

// Forecast says whose the coming turns will be, if nothing happens but that charms wear off.
func (b *Battle) Forecast(turns uint16) ([]string, error) {
	return ask[[]string](b, func(c *contest) (string, error) { return c.forecast(turns) })
}

// Play plays one whole turn.
func (b *Battle) Play(action Action) (Turn, error) {
	request, err := encode(action, InvalidRequest)
	if err != nil {
		return Turn{}, err
	}
	return ask[Turn](b, func(c *contest) (string, error) { return c.play(request) })
}

// Luck says how the dice fall in a preview. One luck sets everyone's dice, so low, average and high
// luck aren't a player's worst and best cases.
type Luck string

const (
	// RealLuck shows exactly what Play would do. Players who see it can pick their rolls.
	RealLuck Luck = "real"
	// With LowLuck every die shows 1, whoever rolls it, and all that can miss does.
	LowLuck Luck = "low"
	// With AverageLuck dice give their mean, rounded down, and a step misses if it usually would.
	AverageLuck Luck = "average"
	// With HighLuck every die shows its most, and all that can hit does.
	HighLuck Luck = "high"
)

type previewRequest struct {
	Action Action `json:"action"`
	Luck   Luck   `json:"luck"`
}

// Preview returns the account that an action would give, or its refusal, and changes nothing.
func (b *Battle) Preview(action Action, luck Luck) (Turn, error) {
	request, err := encode(previewRequest{action, luck}, InvalidRequest)
	if err != nil {
		return Turn{}, err
	}
	return ask[Turn](b, func(c *contest) (string, error) { return c.preview(request) })
}

func ask[Answer any](b *Battle, call func(*contest) (string, error)) (answer Answer, err error) {
	b.mutex.Lock()
	defer b.mutex.Unlock()
	if b.contest == nil {
		return answer, ErrClosed
	}
	reply, err := call(b.contest)
	if err != nil {
		return answer, err
	}
	err = json.Unmarshal([]byte(reply), &answer)
	return answer, err
}
