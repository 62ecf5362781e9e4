// The words on the title cards, and of the reminder to go back.
import ./cast { Role }
import ./happenings { Happening }

// `turn` picks among the lines, where there are several.
pub fn line(happening: Happening, turn: Int) -> Text {
  match happening {
    :threw | :sloshed | :ended(:under_way | :cut_short) => ""
    :began(:reel(:one)) => "“Ladle overboard!”"
    :began(:reel(:two)) => "Somebody, unforgivably, has asked for a waltz."
    :began(:reel(:three)) => "Nobody had thought to bolt down the benches. Or the cake."
    :began(:reel(:four)) => "The captain describes it as a little fresh."
    :began(charter) => "{charter.numbered()}: {charter.title()}"
    :fed(role) => thanks(role)
    :half_fed => "Sorry, that was only a taste. A serving takes a harder swerve."
    :splashed(:deck) => to_the_deck[turn.floor_mod(to_the_deck.size)]
    :splashed(:sea) => to_the_sea[turn.floor_mod(to_the_sea.size)]
    :splashed(:person(role)) => apology(role)
    :bumped(role) => excuse(role)
    :pan_is_low => "The pan runs low! Wind up: step away from the bowl, run at it, then swerve."
    :pan_is_short => "We regret that the couple must now live on love."
    :left_guests_hungry => "A stomach rumbles astern. Will the cook go back?"
    :ended(:at_the_bow) => "The happy couple! Hold still for the photograph."
    :ended(:docked) => "We regret that the ferry has arrived before the soup."
  }
}

const to_the_deck: List<Text> = [
  "The management apologises to the deck.",
  "We regret that the floor had not ordered.",
  "Our apologies. That bowl was imaginary.",
  "Guests are asked, with regret, to mind the first course.",
  "So sorry. It is said to be good for the wood.",
]

const to_the_sea: List<Text> = [
  "We apologise to the herring.",
  "With regret, that helping has gone to join the ladle.",
  "Our apologies. The sea was salty enough.",
]

table thanks(role: Role) -> Str {
  :grandmother => "“In my day it was thrown with more salt.”"
  :vicar       => "“For what we have just received, at speed…”"
  :aunt        => "Aunt Augusta can find nothing to complain of, and is furious."
  :captain     => "The captain dines. Nobody asks who is steering."
  :bridesmaid  => "She caught it! She will be married within the year."
  :page_boy    => "The page boy now has somewhere to keep the rings."
  :colonel     => "“Direct hit, sir! Were you in the artillery?”"
  :best_man    => "It is the first thing he has had today without a cork."
  else         => "The dog was not invited, but is a very good guest."
}

table apology(role: Role) -> Str {
  :cook         => "The cook apologises to the cook."
  :bride        => "We are so very sorry. It was white."
  :groom        => "Our apologies to the groom, and to the firm that lent the suit."
  :grandmother  => "Forgive us, Grandmother. She is altering her will."
  :vicar        => "We beg the vicar’s forgiveness. He is obliged to give it."
  :aunt         => "We apologise to Aunt Augusta, and shall for many years."
  :captain      => "Sorry, Captain. Red is correct only on the port side."
  :bridesmaid   => "Apologies. She was never going to wear it again."
  :page_boy     => "We regret the page boy. He had been clean since noon."
  :colonel      => "Our regrets. The colonel believes he has been shot."
  :best_man     => "We will apologise to the best man when he notices."
  :dog          => "Sorry. The dog is now a red setter."
  :accordionist => "We apologise to the accordionist. Alas, he plays on."
  :tuba_player  => "With apologies, the next number will gurgle."
  :cake         => "We regret that the cake is now a savoury."
  :in_laws      => "We apologise to the in-laws, who expected no better."
  else          => "Pardon us. The soup has cut in."
}

fn excuse(role: Role) -> Str {
  match role {
    :bench => "We apologise. The bench had the right of way."
    :cake => "Pardon us. The courses have met out of order."
    _ if role.is_a_waltzing_pair() => "“Excuse me!” It was not that kind of waltz."
    else => "Beg pardon. Service is best from a distance."
  }
}
