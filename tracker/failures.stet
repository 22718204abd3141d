// What a tracker's calls can fail with, and their messages.
part of frost

// Why `Tracker.new` failed.
pub type BadCount = no_crystals | too_many_crystals

BadCount is Shown {
  fn text(self) -> Text {
    match self {
      :no_crystals => "a tracker needs at least one crystal"
      :too_many_crystals => "a tracker holds at most {max_crystals} crystals"
    }
  }
}

// Why `Tracker.with_room` failed.
pub type BadRoom = out_of_range | too_small

BadRoom is Shown {
  fn text(self) -> Text {
    match self {
      :out_of_range => "a tracker has room for 1 to {max_crystals} crystals"
      :too_small => "there are more crystals than there's room for"
    }
  }
}

// The two reasons why `advance`, `follow` or `skip` may fail.
pub data InThePast { now: Tick, asked: Int }

InThePast is Shown {
  fn text(self) -> Text { "the clock is at tick {@now}, and can't go back to {@asked}" }
}

pub data PastTheLastTick { asked: Int }

PastTheLastTick is Shown {
  fn text(self) -> Text {
    "the clock can't go to {@asked}, which is past the last tick, {max_tick}"
  }
}

// Why `add` failed.
pub data NoRoom { size: Size }

NoRoom is Shown {
  fn text(self) -> Text {
    "the tracker is full: it has room for {@size.with_noun("crystal", "crystals")}"
  }
}

// Why `remove` failed.
pub data NotAlive { number: Int }

NotAlive is Shown {
  fn text(self) -> Text { "no living crystal has the number {@number}" }
}
