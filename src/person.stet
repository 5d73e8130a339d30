// A simulated candidate, who knows only what their screen shows and what the invigilator tells
// them.
import random
import ./desk { Input, Screen }
import ./plan { DeskId, Entrant, Section }
import ./sheet { Choice, Millis }

const walk_in_room = 30_000
const walk_between_rooms = 120_000
const quickest_key = 250

pub type Person {
  rng: random.Rng,
  // How long they mean to spend on each question. Some finish early, and some run out of time.
  pace: Millis,
  room: Int,
  desk: DeskId?,
  arrives_at: Millis = 0,
}

pub fn Person.new(entrant: Entrant, sections: [Section], take rng: random.Rng) -> Person {
  even_pace = entrant.allowance / sections.sum(section => Int(section.questions))
  pace = even_pace * rng.between(70, 110) / 100
  Person { rng, pace, room: entrant.start.room, desk: entrant.start }
}

// The desk that they're sitting at, if they're neither waiting nor walking.
pub fn Person.seat(self, now: Millis) -> DeskId? {
  if now >= @arrives_at { @desk } else { none }
}

pub fn Person.stand_up(edit self) { @desk = none }

pub fn Person.walk_to(edit self, now: Millis, desk: DeskId) {
  walk = if desk.room == @room { walk_in_room } else { walk_between_rooms }
  @arrives_at = max(now + walk, @arrives_at)
  @room = desk.room
  @desk = desk
}

// How long until they next press a key.
pub fn Person.think(edit self) -> Millis { quickest_key + @rng.between(0, @pace * 3 / 2) }

// They mostly take the open section's questions in order. Now and then they change or clear an
// answer, or try one in another section.
pub fn Person.press_key(edit self, screen: Screen, sections: [Section]) -> Input {
  first = sections[..screen.closed].sum(section => Int(section.questions))
  end = first + sections[screen.closed].questions
  if screen.used >= end * @pace { return :close_section }

  choice = Choice.all[@rng.below(Choice.all.size)]
  blank = screen.answers[first..end].find_where(answer => answer.choice is none)
  match @rng.below(20) {
    0 => :answer(@rng.below(screen.answers.size), choice)
    1 => :answer(@rng.between(first, end - 1), none)
    4..=19 if blank is some(offset) => :answer(first + offset, choice)
    else => :answer(@rng.between(first, end - 1), choice)
  }
}
