// What the machine says, and the face that it makes.
import ./brain { Phase, Thought }
import ./diary { Diary, Mischief }
import ./duel { Outcome }
import ./gauge { Wobble }
import ./machine { Event }
import ./memory { Lesson }

pub type Mood = asleep | cross | flustered | thoughtful | smug | sulky | alarmed

// As it dozes off, it begs the player not to do the next thing on their list.
table plea(mischief: Mischief?) -> Str {
  some(:miss)     => "I'm off, and I like it. Please don't flip my switches."
  some(:steady)   => "I can swing straight, you know. No need to test me."
  some(:fooled)   => "Whatever you do, don't clip a weight on me and then flip a switch."
  some(:twanged)  => "And don't go pulling my finger sideways and letting go."
  some(:all_on)   => "At least you haven't turned all six on at once."
  some(:wary)     => "Change that weight again and I'll stop trusting you."
  some(:puppet)   => "Don't you dare push a switch off with my own finger."
  some(:accident) => "With several on and my timing out, I might hit the wrong one. So don't."
  some(:beaten)   => "And don't challenge me to a duel. You'd only lose."
  none            => "You've done it all. Now may I please stay off?"
}

const grumbles: List<Text> = ["Oh, come on.", "No.", "I was asleep.", "Again? Really?"]
const protests: List<Text> = ["Let go of that.", "That's my only finger!", "Unhand me."]
const excuses: List<Text> = ["Missed.", "Missed again.", "Oh, bother."]
const boasts: List<Text> = ["Off.", "Not a quiver.", "And stay off.", "Timing is everything."]

const taunts: List<Text> = [
  "Go on, then. Push.",
  "Take your time. You'll need it.",
  "Two pushes. How hard can it be?",
]

const jeers: List<Text> = [
  "Ha! Call that a swing?",
  "Not so easy, is it?",
  "Lovely wobble. Watch and learn.",
]

const gloats: List<Text> = [
  "That one's mine.",
  "A point to me. Naturally.",
  "And that's how it's done.",
]

const sulks: List<Text> = [
  "Hmph. Beginner's luck.",
  "I loosened it for you.",
  "I didn't want that one.",
]

table last_word(outcome: Outcome) -> (Str, Mood) {
  :won   => ("You win. It's still my finger.", :sulky)
  :drawn => ("A draw? I demand a rematch.", :cross)
  :lost  => ("I win! Now leave me off.", :smug)
}

pub type Voice {
  pub readonly words: Text = plea(:miss),
  pub readonly mood: Mood = :asleep,
  // How many remarks it has picked from a list, which it uses to vary them.
  picks: Int = 0,
  // Whether the latest swing won a switch, which is better news than how steady it was.
  has_scored: Bool = false,
}

pub fn Voice.new() -> Voice { Voice {} }

pub const tidying = Voice { words: "Starting over. Let me just tidy up.", mood: :thoughtful }

// Reacts to a tick, in which the machine went from one phase to another, or stayed in the same one.
pub fn Voice.react(edit self, before: Phase, after: Phase, events: [Event], diary: Diary) {
  match (before, after) {
    (:struggling, :struggling) | (:watching, :watching) => {}
    (_, :struggling) => @pick(protests, :alarmed)
    (:recoiling(_), :watching) if @has_scored => {}
    (_, :watching) => @say("Wait. Let me time this wobble.", :thoughtful)
    (:resting, :rising) if @mood == :asleep => @pick(grumbles, :cross)
    (:ready, :swinging(_, _)) => @mood = :cross
    (:ready, :offering) => @pick(taunts, :smug)
    else => {}
  }

  for event in events {
    match event {
      :pushed_over(_, :player) => @say("That's cheating. But thank you.", :alarmed)
      :pushed_over(_, :accident) => @say("I meant to do that one.", :flustered)
      :pushed_over(_, :aim | :stroke | :clearing_up | :in_passing)
        | :stroke(:pushed | :missed) => {}
      :thought(thought) => @think_aloud(thought, diary)
      :pushed_over(_, :stray_stroke) => @say("Wrong switch!", :smug)
      :stroke(:finished(_, _)) => if diary.swings.last()?.is_hit == false { @pick(jeers, :smug) }
      :switch_won(side) => {
        @has_scored = true
        if side == :machine { @pick(gloats, :smug) } else { @pick(sulks, :sulky) }
      }
      :duel_ended(outcome) => {
        (words, mood) = last_word(outcome)
        @say(words, mood)
      }
    }
  }
}

pub fn Voice.forget(edit self) { @say("Wobble? What wobble?", :flustered) }

pub fn Voice.toggle_duel(edit self, is_on: Bool) {
  @say(if is_on { "A duel? You? After you, then." } else { "Giving up? Very wise." }, :smug)
}

pub fn Voice.doze(edit self, diary: Diary, is_dueling: Bool) {
  words = if is_dueling { "Well? Flip a switch, if you dare." } else { plea(diary.next_mischief()) }
  @say(words, :asleep)
}

fn Voice.think_aloud(edit self, thought: Thought, diary: Diary) {
  match thought {
    :pushed => @has_scored = false
    :missed(attempt) => @say(excuses[(attempt.misses - 1) % excuses.size], :flustered)
    :measured(wobble, lesson) => @say(finding(wobble, lesson), :thoughtful)
    :tried(_) => if not @has_scored and diary.swings.last() is some(swing) and swing.is_hit {
      if swing.is_steady() {
        @pick(boasts, :smug)
      } else {
        @say("Off, by luck. Let me time this wobble.", :thoughtful)
      }
    }
  }
}

fn finding(wobble: Wobble, lesson: Lesson) -> Text {
  time = "{wobble.seconds().to_fixed(2)} s"
  match lesson {
    :first => "One wobble takes {time}. Now I know when to push."
    :same => "Still {time}. I knew that."
    :slower => "{time}? That's slower. Who's been hanging things on me?"
    :quicker => "{time}? That's quicker. You took something off."
  }
}

fn Voice.say(edit self, words: Str, mood: Mood) { (@words, @mood) = (words, mood) }

fn Voice.pick(edit self, choices: [Text], mood: Mood) {
  @say(choices[@picks % choices.size], mood)
  @picks += 1
}
