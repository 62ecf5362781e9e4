// A wedding to cater for, which is either one of the reels or a private charter.
import ./charters { Charter }
import ./party { Party, place }
import ./reels { Reel }

pub type Wedding = reel(Reel) | charter(Charter)

// The reel whose weather, deck and time limit it has.
pub fn Wedding.setting(self) -> Reel {
  match self {
    :reel(reel) => reel
    :charter(number) => charters.reel(number)
  }
}

pub fn Wedding.title(self) -> Text {
  match self {
    :reel(reel) => reel.title
    :charter(number) => charters.title(number)
  }
}

pub fn Wedding.numbered(self) -> Text {
  match self {
    :reel(reel) => "Reel {reel.name}"
    :charter(number) => "Charter {number}"
  }
}

pub fn Wedding.next(self) -> Wedding? {
  match self {
    :reel(reel) => :reel(try reel.next())
    :charter(number) => :charter(try Charter.of(number + 1))
  }
}

pub fn Wedding.party(self) -> Party {
  passengers = match self {
    :reel(reel) => reels.passengers(reel)
    :charter(number) => charters.passengers(number)
  }

  bow = @setting().length + 1.8
  Party(passengers + [place(:bride, -2.2, bow), place(:groom, 2.2, bow)], @setting().swell())
}

expect [Wedding.reel(:three), :reel(:four), :charter(399), :charter(400)].map(it => it.next())
  == [some(:reel(:four)), none, some(:charter(400)), none]
