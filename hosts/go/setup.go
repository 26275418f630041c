package turnorder

// A Setup is all that a battle starts from. Its parts refer to each other by name.
type Setup struct {
	// Keep the seed from the players, since it decides every roll.
	Seed uint64 `json:"seed"`
	// The order of this roster settles ties.
	Creatures []Creature `json:"creatures,omitempty"`
	Abilities []Ability  `json:"abilities,omitempty"`
	Charms    []Charm    `json:"charms,omitempty"`
	Reactions []Reaction `json:"reactions,omitempty"`
	// These are the names of all the kinds of damage, such as "fire".
	DamageKinds []string `json:"damage_kinds,omitempty"`
}

// A Creature starts with all of its health and mana, and can never have more.
type Creature struct {
	Name      string   `json:"name"`
	Team      string   `json:"team"`
	Health    int      `json:"health"`         // 1 to 1,000,000,000
	Mana      int      `json:"mana,omitempty"` // 0 to 1,000,000,000
	Speed     int      `json:"speed"`          // 1 to 10,000
	Abilities []string `json:"abilities,omitempty"`
	Reactions []string `json:"reactions,omitempty"` // These don't fire while it sleeps.

	DamageDealt []Modifier `json:"damage_dealt,omitempty"`
	DamageTaken []Modifier `json:"damage_taken,omitempty"`
	// A step that deals one of these kinds, or applies one of these charms, does nothing to it, even
	// while it sleeps.
	ImmuneToKinds  []string `json:"immune_to_kinds,omitempty"`
	ImmuneToCharms []string `json:"immune_to_charms,omitempty"`
}

// A Modifier changes the damage that a creature deals or takes, even while it sleeps. On each side,
// those that match are added to 100, and the total is kept between 0 and 1,000. The damage is the
// roll times both percentages, rounded down. What a creature deals itself is always dealt at 100%.
type Modifier struct {
	Percent    int    `json:"percent"`               // -100 to 1,000
	DamageKind string `json:"damage_kind,omitempty"` // all damage if it's left out
}

type Ability struct {
	Name string `json:"name"`
	Cost int    `json:"cost,omitempty"` // in mana, paid when it's chosen
	// The ability lands this many of its user's turns later, and takes up those turns too.
	Windup int    `json:"windup,omitempty"`
	Aim    Aim    `json:"aim,omitempty"` // AtEnemy if it's left out
	Steps  []Step `json:"steps,omitempty"`
}

// An Aim says whom a player may choose as the target.
type Aim string

const (
	AtEnemy  Aim = "enemy"
	AtAlly   Aim = "ally" // which may be the user
	AtAnyone Aim = "anyone"
	AtNobody Aim = "nobody"
)

// A Charm is a status effect, good or bad. Each time that it lands, its bearer gains a stack of it,
// which has the charm's full effect and its own count of turns.
type Charm struct {
	Name string `json:"name"`
	// How many of its bearer's turns a stack lasts, not counting one that's under way.
	Turns int `json:"turns"`
	// At this limit, a new stack replaces the oldest. It takes that one's place in the order of
	// reactions, and reacts to the end of the turn if that one would have.
	// The limit is 1 if it's left out.
	MaxStacks int `json:"max_stacks,omitempty"`
	// From -100 to 1,000. Haste might be 50, and slow -50.
	SpeedPercent int `json:"speed_percent,omitempty"`
	// A stack absorbs this much damage in all, and then ends.
	Shield int `json:"shield,omitempty"`
	// From 0 to 1,000,000,000, and only above 0 with a Shield. A lighter blow passes the shield by.
	// Each blow is weighed once, with its user's DamageDealt but without the bearer's DamageTaken.
	Threshold int `json:"threshold,omitempty"`
	// A sleeper can only pass its turns.
	Sleeps bool `json:"sleeps,omitempty"`
	// The charm ends when its bearer loses health.
	BreaksOnDamage bool `json:"breaks_on_damage,omitempty"`
	// The bearer has these, even while it sleeps. Their steps land once for each stack.
	// They can answer the step that breaks the charm or uses up its last stack, but if a later step
	// does that while one is waiting to fire, it counts as a Dispel.
	Reactions []string `json:"reactions,omitempty"`
	// The bearer has these once for each stack.
	DamageDealt []Modifier `json:"damage_dealt,omitempty"`
	DamageTaken []Modifier `json:"damage_taken,omitempty"`
	// The bearer has these immunities, which may include the charm itself. Stacks that it already has
	// run their course, and can still be dispelled.
	ImmuneToKinds  []string `json:"immune_to_kinds,omitempty"`
	ImmuneToCharms []string `json:"immune_to_charms,omitempty"`
}

// A Reaction lands its steps when its trigger happens to a subject, at an instigator's hands. Its
// owner is the steps' user. Each creature's reaction fires at most once in a turn.
//
// Of one step's events, it answers the first whose target still stands, or else the first. If it has
// steps, and all but its riders are ToTarget, it doesn't fire while its target is defeated. While it
// waits and could still fire, later events don't set it off again.
type Reaction struct {
	Name       string   `json:"name"`
	Trigger    Trigger  `json:"trigger"`
	Subject    Relation `json:"subject,omitempty"`    // Itself if it's left out
	Instigator Relation `json:"instigator,omitempty"` // Anyone if it's left out
	Target     Party    `json:"target,omitempty"`     // TheSubject if it's left out
	Steps      []Step   `json:"steps,omitempty"`
}

type Trigger string

const (
	OnTargeted  Trigger = "targeted" // An ability is about to land on it, and can still be interrupted.
	OnHurt      Trigger = "hurt"     // It lost health.
	OnHealed    Trigger = "healed"
	OnCharmed   Trigger = "charmed" // It gained a stack of any charm.
	OnDefeated  Trigger = "defeated"
	OnTurnEnded Trigger = "turn_ended" // The actor is both the subject and the instigator.
)

// A Relation is what a creature is to a reaction's owner.
type Relation string

const (
	Itself    Relation = "itself"
	Ally      Relation = "ally" // which may be the owner
	OtherAlly Relation = "other_ally"
	Enemy     Relation = "enemy"
	Anyone    Relation = "anyone"
)

type Party string

const (
	TheSubject    Party = "subject"
	TheInstigator Party = "instigator"
)

// A Step lands one effect. Each recipient has its own rolls.
type Step struct {
	Effect      Effect    `json:"effect"`
	To          Recipient `json:"to,omitempty"` // ToTarget if it's left out
	MissPercent int       `json:"miss_percent,omitempty"`
	// A Damage step may name one of the setup's DamageKinds. No other step may.
	DamageKind string `json:"damage_kind,omitempty"`
	// A rider only lands on those of its recipients on whom the nearest earlier step that isn't one
	// took hold. If it's ToUser, it lands if that step took hold on anyone. A step takes hold unless it
	// misses, meets an immunity, changes nothing or is wholly absorbed. A first step can't be a rider.
	IsRider bool `json:"is_rider,omitempty"`
}

type Recipient string

const (
	ToTarget  Recipient = "target"
	ToUser    Recipient = "user"
	ToAllies  Recipient = "allies" // including the user
	ToEnemies Recipient = "enemies"
)

// Dice of 2d6+3 are Dice{Count: 2, Sides: 6, Plus: 3}. With only a Plus, they're a fixed amount.
// A setup is refused if they have a Count and no Sides, or Sides and no Count.
type Dice struct {
	Count int `json:"count,omitempty"` // up to 255
	Sides int `json:"sides,omitempty"` // up to 65,535
	Plus  int `json:"plus,omitempty"`  // 0 to 4,294,967,295
}

// An Effect comes from one of the functions below.
type Effect struct {
	Kind string `json:"kind"`
	Dice
	Charm string `json:"charm,omitempty"`
}

func Damage(dice Dice) Effect      { return Effect{Kind: "damage", Dice: dice} }
func Heal(dice Dice) Effect        { return Effect{Kind: "heal", Dice: dice} }
func RestoreMana(dice Dice) Effect { return Effect{Kind: "restore_mana", Dice: dice} }

// Apply adds one stack of a charm, and Dispel ends all of its stacks. Those then don't count toward
// a reaction that's waiting to fire.
func Apply(charm string) Effect  { return Effect{Kind: "apply", Charm: charm} }
func Dispel(charm string) Effect { return Effect{Kind: "dispel", Charm: charm} }

// Interrupt cancels an ability that its recipient has paid for, if it hasn't landed yet.
func Interrupt() Effect { return Effect{Kind: "interrupt"} }
