# Notes

## Open questions about the spec
None.

## Rules that must always hold
1. An effect that lasts three of my turns lasts exactly three, however my speed changes. It may end
   early only for a reason that the account gives: it's dispelled, used up, broken by damage or
   replaced, or I'm defeated.
2. None of my reactions fires twice in one chain, and every chain ends. A chain is one whole turn, and
   each creature has its own use of a reaction, so two that both know Riposte each get theirs.
3. If my action is refused, I've spent nothing: no mana, no turn and no dice.
4. Previewing a turn never changes what the dice roll later.
5. Nobody acts ahead of a creature whose turn comes sooner, and the defeated get no turns.
6. While our speeds stay equal and unchanged, and once we've each had two turns at them, my enemy and I alternate.
7. Every change is in the turn's account, and points back to what caused it.
8. Renewing my charm never changes the order of my reactions. If I began my turn with that charm, nor does a renewal in
   that turn change how many times it acts at the turn's end, unless I've lost a stack some other way.
9. Once my charm has been dispelled, broken or wholly used up, the stacks that went answer nothing but the step that
   broke them or used them up.
10. While my reaction waits and could still fire, no later event takes it over.
11. If all my reaction's steps go to its target, it's never spent on the defeated.
12. While I'm immune to a kind, I lose no health or shield to it, and while I'm immune to a charm, I
    gain no stack of it.
13. Lowering one of my modifiers to damage taken never makes the same roll hurt me more. That has no exception, and
    is about one blow, not a whole ability.
14. A blow that passes my shield by takes nothing from it. Whether it passes never depends on my other shields, or on
    the health that I have left.
15. If my step takes hold on nobody, none of its riders land.

## Other rules
Time
- Charms' speed percentages add up, and the result stays between 10% and 1,000% of the creature's own speed.
- Turns that are due in one tick go by the exact instant within it when each wait ran out, at the speeds that the
  creatures had during that tick. What a creature covers in the rest of the tick counts toward its next turn, at that speed.
- A change of speed only affects what's left of the wait. It takes effect at the end of a tick, so that rounding may settle
  which of two nearly level creatures is ahead, even where exact time would have tied them. That one then stays ahead.
- Once two creatures have each had two turns since either's speed changed, they keep a steady rhythm. So one that's
  twice as fast has two turns to each of the other's.
- The battle ends after a turn that leaves no two enemies standing. If nobody stands, it's a draw. There's no limit on turns.
- Once no two enemies stand, no further reaction to the end of that turn fires, whoever owns it. The one under way is
  finished, with all that it sets off, so a dying enemy's burst can still make a draw. Charms still wear off.

Charms
- The turn in which a stack is gained isn't one of its turns, even if it replaces another. Turns that are spent asleep
  or casting do count.
- A stack that's gained in its bearer's turn sits out the end of that turn, unless it replaces one that
  would have reacted.
- A charm's reaction is its bearer's act. So poison's instigator is its victim, and poison can wake a sleeper.

Abilities
- Falling asleep, defeat and an interrupt all cancel a cast, and its mana isn't given back. Damage alone doesn't.
- Once its first step has landed, only the user's defeat stops the rest of an ability or a reaction.
- An ability whose target is defeated before it lands fizzles, with all of its steps.
- Nothing lands on the defeated, not even a rider to the user, so nobody can be revived.
- An event's amount is what was really lost or gained. A step that changes nothing says "unaffected".

Modifiers and immunities
- Modifiers and immunities hold during sleep, and every stack's modifiers count.
- Damage of no kind only meets modifiers to all damage, and nobody is immune to it.
- A charm's modifiers count for the whole blow that ends it.
- A reaction's damage is dealt with the modifiers that its owner has when each step lands. So a reaction to
  its owner's defeat only has the innate ones, since the charms have faded.
- Unless both percentages are 100, a `Modified` event gives them before the damage, even if they cancel out or the roll is 0.
  Wounds and absorptions name their kind.
- A step rolls to miss an immune recipient, but rolls no amount for it. If it doesn't miss, it has one `Immune` event.
- A charm may give immunity to itself. Stacks that the immune already have run their course, and can be dispelled.

Shields
- Shields absorb damage of any kind. Damage that's wholly absorbed wakes nobody, and isn't being hurt.
- A blow's weight is its roll times the percentage that it's dealt at, rounded down, and is at least 1. So none passes
  a threshold of 0 or 1, even if only a weakness makes it do any damage.
- A blow is weighed once, before any shield absorbs part of it. Blows are never added together, even those of one ability
  or one stacked reaction.
- A threshold stays the same as its shield is spent, and may be larger than the shield.
- A blow that passes a shield by may still be absorbed by others. Its wound still ends that charm if the charm breaks on
  damage, or if it defeats the bearer.

Riders
- A rider rides on the nearest earlier step that isn't one. Each round of a stacked reaction is judged apart.
- Renewing a charm takes hold. A dispel or an interrupt takes hold if it ends something.
- A rider to allies or to the target only reaches the user if the step took hold on the user.
- Where a rider doesn't land, it rolls no dice and isn't in the account. Where it does, it may still miss.
- Reactions to being targeted fire as if nobody were immune and no step were a rider.

The order of reactions
- A creature's innate reactions fire before those of its charms. A reaction that several stacks give has the first one's place.
- A stack that replaces another, in anyone's turn, takes that one's place in the order for good, and hands it on if it's
  replaced too. Any other new stack goes last. Which stack is replaced next, which shield absorbs first, the stacks'
  numbers and their order in the status go by when each was gained.

Who can react
- What can react is settled before a step lands. So a charm can react to the step that breaks it, uses it up or defeats
  its bearer, and a sleeper doesn't counter the blow that wakes it.
- A sleeper's innate reactions don't fire, even for its own defeat, but its charms' do.
- The defeated only react to their own defeat.
- A reaction is used up when it fires, even if its steps miss. One that has fired finishes, even if its charm ends.

Reactions that wait
- If a later step dispels a charm, breaks it or uses up its bearer's last stack of it, none of its stacks count toward a
  reaction that's waiting, even if the charm is put back meanwhile. A dispel that finds no stack to end changes nothing.
- A shield's spent stacks still count toward a waiting reaction, until the bearer's last stack of that charm is used up.
- A waiting reaction fires in its own place, for its own event, and for whatever still gives it, whether that's its
  owner's nature or other charms. With nothing left it doesn't fire, isn't in the account and isn't used up.
- A reaction that has steps, all of which but its riders go to its target, doesn't fire while that target is defeated,
  whatever its trigger. It's saved for later.
- A later step only sets a waiting reaction off afresh if it couldn't fire as things stand once that step has landed.
- An innate reaction keeps its place while its owner sleeps, even if it's set off afresh. So it fires there if its owner
  has woken by then, and it hasn't fired already.

Setups
- Names are matched exactly. A setup is refused if one is empty, undefined, defined twice or in a list twice, or if there's only one team.
- A modifier is from -100% to 1,000%, and a threshold is from 0 to 1,000,000,000. One that's out of range is refused, and so are
  a threshold above 0 with no shield, a kind on a step that isn't damage and a rider that comes first. The message says where.
- An immunity can't be in one list twice, but a modifier can, and then counts twice.
- Dice need both a count and sides, or neither, which is a fixed amount, even 0. Otherwise the setup is refused, and the message names the step.
- A name that isn't valid UTF-8 is refused: as `InvalidSetup` in a setup, and as `InvalidRequest` in an action.
