// The player and her friends, and the rule for handing a swing from her to one of them.
import ./hand { Target }
import ./instrument { Instrument, Sound }
import ./player { Player }
import ./streak { is_in_range }
import ./vector { Vector }
import ./whirl { Whirl }

pub table Friend | title: Str {
  ines           | "Ines"
  kofi           | "Kofi"
  mei            | "Mei"
  otto           | "Otto"
}

// What a friend is swinging. She caught it `ticks` ago, when it was thrown from `thrown_from`.
pub data Part { whirl: Whirl, thrown_from: Vector, ticks: Int = 0, is_stopping: Bool = false }

pub type Refusal = silent | unsteady(turns: Int) | nobody_free

pub type Band { pub readonly player: Player, parts: [Part?; 4] = [none; 4] }
  // A handover is the only way for a friend to come by a sound.
  claim every method except [hand_over] {
    every friend: Friend {
      @kept_by(friend) is none or @kept_by(friend) == old @kept_by(friend)
    }
  }

pub fn Band.new(instrument: Instrument) -> Band {
  claim every friend: Friend { result.is_free(friend) }

  Band { player: Player(instrument) }
}

pub fn Band.part_of(self, friend: Friend) -> read Part? { @parts[Int(friend)] }

pub spec fn Band.whirl_of(self, friend: Friend) -> Whirl? { @parts[Int(friend)]?.whirl }

// The sound that a friend is keeping up. One who is winding down isn't keeping up any.
pub fn Band.kept_by(self, friend: Friend) -> Sound? {
  claim match @part_of(friend) {
    some(part) if not part.is_stopping => result == part.whirl.sound()
    else => result is none
  }

  part = try @parts[Int(friend)]
  if part.is_stopping { none } else { part.whirl.sound() }
}

pub fn Band.is_free(self, friend: Friend) -> Bool {
  claim result == match @part_of(friend) {
    some(part) => part.is_stopping or part.whirl.sound() is none
    none => true
  }

  @kept_by(friend) is none
}

// Who would take the next swing.
pub fn Band.next_free(self) -> Friend? { Friend.all.first_where(friend => @is_free(friend)) }

pub fn Band.can_hand_over(self) -> Bool { @player.streak.is_steady() and @next_free() is not none }

// Gives the player's swing to a friend, and returns who took it.
pub fn Band.hand_over(edit self) -> Friend {
  claim succeeds
    == (old @player.streak.turns.size >= 3 and (any friend: Friend { old @is_free(friend) }))
  claim succeeds == old @can_hand_over()
  claim if fails { identical(self, old self) }

  // The friend had nothing to lose, and goes on with the very sound that the player was making.
  claim if succeeds { old @is_free(result) and not @is_free(result) }
  claim if succeeds { @kept_by(result) == old @player.whirl.sound() }
  claim if succeeds {
    every other: Friend { other == result or @kept_by(other) == old @kept_by(other) }
  }

  // She isn't left with a pace that the player never held.
  claim if succeeds {
    @whirl_of(result) is some(taken) and is_in_range(taken.airspeed, old @player.streak.turns)
  }

  // She takes the swing just as it is, cord and all, and no other friend's swing is touched.
  claim if succeeds {
    every friend: Friend {
      identical(
        @whirl_of(friend),
        if friend == result { some(old @player.whirl) } else { old @whirl_of(friend) },
      )
    }
  }

  // The same three turns can't be spent twice, and nor can their momentum.
  claim if succeeds {
    @player.streak.turns.is_empty() and @player.whirl.sound() is none and @player.whirl.is_at_rest()
  }

  if @player.whirl.sound() is none { fail Refusal.silent }
  if not @player.streak.is_steady() { fail Refusal.unsteady(@player.streak.turns.size) }
  friend = @next_free() else fail Refusal.nobody_free
  @parts[Int(friend)] = Part { whirl: @player.whirl, thrown_from: @player.hand.position }
  @player.pick_up(@player.whirl.instrument)
  friend
}

pub fn Band.stop(edit self, friend: Friend) {
  claim every other: Friend {
    @kept_by(other) == if other == friend { none } else { old @kept_by(other) }
  }

  // Only time slows a swing down.
  claim every other: Friend { identical(@whirl_of(other), old @whirl_of(other)) }
  claim identical(@player, old @player)

  if edit @parts[Int(friend)] is some(part) { part.is_stopping = true }
}

pub fn Band.pick_up(edit self, instrument: Instrument) {
  claim identical(@parts, old @parts)
  claim @player.whirl.instrument == instrument and @player.whirl.is_at_rest()

  @player.pick_up(instrument)
}

pub fn Band.tick(edit self, target: Target?) {
  // Time alone never makes a friend start, stop or change her note.
  claim every friend: Friend { @kept_by(friend) == old @kept_by(friend) }

  claim @player.streak == (old @player.streak).after(
    @player.whirl.sound(),
    @player.whirl.sweep(),
    @player.whirl.airspeed,
  )

  // Every swing that's still in someone's hand has kept to the tube's rule or the slat's.
  claim @player.whirl.follows(old @player.whirl)
  claim every friend: Friend {
    if @whirl_of(friend) is some(whirl) {
      old @whirl_of(friend) is some(was) and whirl.follows(was)
    }
  }

  @player.tick(target)
  for edit part in @parts { tick_part(edit part) }
}

fn tick_part(edit slot: Part?) {
  if edit slot is some(part) {
    part.ticks += 1
    if part.is_stopping { part.whirl.wind_down() } else { part.whirl.keep_up() }
    if part.is_stopping and part.whirl.is_still() { slot = none }
  }
}
