package turnorder

import (
	"fmt"
	"strings"
)

// An Action with no Ability passes the turn. That's all that a creature can do while it's asleep or
// casting, and a cast then goes on.
type Action struct {
	Actor   string `json:"actor"`
	Ability string `json:"ability,omitempty"`
	Target  string `json:"target,omitempty"`
}

// A Turn is the account of one turn, with its events in the order that they happened.
type Turn struct {
	Number int     `json:"number"`
	Time   int64   `json:"time"` // A creature of speed s has a turn every 100,000,000/s ticks.
	Events []Event `json:"events"`
}

// An Event is one thing that happened to a creature. Its Kind says which other fields are set.
type Event struct {
	Kind Kind `json:"kind"`
	// Cause is the index of an earlier event. Following it always leads to event 0, which begins
	// the turn and has no cause.
	Cause    int    `json:"cause"`
	Creature string `json:"creature"`
	Text     string `json:"text"` // a sentence for players, in English

	Ability  string `json:"ability,omitempty"`
	Target   string `json:"target,omitempty"`
	Amount   int    `json:"amount,omitempty"` // what was really lost or gained
	Left     int    `json:"left,omitempty"`   // what there is now
	Charm    string `json:"charm,omitempty"`
	Stack    int    `json:"stack,omitempty"` // A creature's stacks are numbered from 1 as it gains them.
	Turns    int    `json:"turns,omitempty"`
	Ending   Ending `json:"ending,omitempty"`
	Reaction string `json:"reaction,omitempty"`
	Times    int    `json:"times,omitempty"` // how often the reaction's steps land

	DamageKind   string `json:"damage_kind,omitempty"` // empty for damage of no kind
	Roll         int    `json:"roll,omitempty"`
	DealtPercent int    `json:"dealt_percent,omitempty"`
	TakenPercent int    `json:"taken_percent,omitempty"`
	Damage       int    `json:"damage,omitempty"` // the roll times both percentages, before shields
}

type Kind string

const (
	TurnBegan    Kind = "turn_began"
	Passed       Kind = "passed"
	Slept        Kind = "slept"
	BeganCasting Kind = "began_casting" // Ability, Target, Turns
	KeptCasting  Kind = "kept_casting"  // Ability, Target, Turns
	Used         Kind = "used"          // Ability, Target
	Interrupted  Kind = "interrupted"   // Ability, Target
	Fizzled      Kind = "fizzled"       // Ability, Target
	SpentMana    Kind = "spent_mana"    // Amount, Left
	Reacted      Kind = "reacted"       // Reaction, Times
	Missed       Kind = "missed"
	Immune       Kind = "immune"   // DamageKind or Charm
	Modified     Kind = "modified" // DamageKind, Roll, DealtPercent, TakenPercent, Damage
	Absorbed     Kind = "absorbed" // Charm, Stack, Amount, Left, DamageKind
	Unaffected   Kind = "unaffected"
	Hurt         Kind = "hurt"          // Amount, Left, DamageKind
	Healed       Kind = "healed"        // Amount, Left
	RegainedMana Kind = "regained_mana" // Amount, Left
	GainedCharm  Kind = "gained_charm"  // Charm, Stack, Turns
	LostCharm    Kind = "lost_charm"    // Charm, Stack, Ending
	Defeated     Kind = "defeated"
	TurnEnded    Kind = "turn_ended"
)

// An Ending says why a stack was lost.
type Ending string

const (
	Expired        Ending = "expired"
	Dispelled      Ending = "dispelled"
	UsedUp         Ending = "used_up"
	Broken         Ending = "broken"
	Replaced       Ending = "replaced"
	BearerDefeated Ending = "defeated"
)

// String gives a numbered line for each event. It's indented one step further than its cause, and
// ends with the cause's number.
func (t Turn) String() string {
	var story strings.Builder
	depths := make([]int, len(t.Events))
	for id, event := range t.Events {
		link := ""
		if id > 0 {
			depths[id] = depths[event.Cause] + 1
			link = fmt.Sprintf(" [%d]", event.Cause)
		}
		fmt.Fprintf(&story, "%2d %s%s%s\n", id, strings.Repeat("  ", depths[id]), event.Text, link)
	}
	return story.String()
}

type Status struct {
	TurnsPlayed int              `json:"turns_played"`
	Next        string           `json:"next,omitempty"`   // empty once the battle is over
	Winner      string           `json:"winner,omitempty"` // a team, or empty after a draw
	Creatures   []CreatureStatus `json:"creatures"`
}

func (s Status) IsOver() bool { return s.Next == "" }

type CreatureStatus struct {
	Name         string        `json:"name"`
	Team         string        `json:"team"`
	Health       int           `json:"health"`
	Mana         int           `json:"mana"`
	SpeedPercent int           `json:"speed_percent"` // of its own speed, after its charms
	IsAsleep     bool          `json:"is_asleep"`
	Casting      *Cast         `json:"casting,omitempty"`
	Charms       []StackStatus `json:"charms"` // oldest first
}

type StackStatus struct {
	Charm     string `json:"charm"`
	Stack     int    `json:"stack"`
	TurnsLeft int    `json:"turns_left"`
	Shield    int    `json:"shield"` // how much more damage it can absorb
}

// A Cast lands after this many more of its user's turns.
type Cast struct {
	Ability string `json:"ability"`
	Target  string `json:"target,omitempty"`
	Turns   int    `json:"turns"`
}
