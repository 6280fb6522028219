// The night that's being played, and what the player has been told about it.
import ./herding
import ./news
import ./night { Action, Night }

// A night's number is its seed.
pub type NightNumber = u32

pub type Page = board | help

// What's up, and so takes the keys. The question about quitting may be asked over either page, and
// the chase's only on the board.
pub type Showing = page(Page) | quit_question(Page) | chase_question

pub type App {
  pub readonly number: NightNumber,
  pub readonly night: Night,
  pub readonly news: Text = news.dusk,
  pub readonly showing: Showing = :page(:board),

  // The slot of the villager whose route the map shows.
  pub readonly traced: Size? = none,

  // How many frames of a splash have been shown, while it lasts.
  pub readonly spray_age: Size? = none,
}

// These are short enough to pass on to a friend.
pub fn random_night() -> NightNumber { NightNumber(Random.below(100_000)) }

pub fn App.new(number: NightNumber) -> App { App { number, night: Night.new(number) } }

pub fn App.summary(self) -> Text {
  "Night {@number}: you ducked {@night.score.with_noun("villager", "villagers")}."
}

// The page that's up, or that lies behind the question.
pub fn App.page(self) -> Page {
  match @showing {
    :page(page) | :quit_question(page) => page
    :chase_question => :board
  }
}

pub fn App.turn_to(edit self, page: Page) { @showing = :page(page) }

pub fn App.ask_to_quit(edit self) { @showing = :quit_question(@page()) }

pub fn App.close_question(edit self) { @turn_to(@page()) }

// Steps through the roster, and then to nobody.
pub fn App.trace_next(edit self) {
  next = if @traced is some(slot) { slot + 1 } else { 0 }
  @traced = if next < @night.villagers.size { next } else { none }
}

pub fn App.act(edit self, action: Action) {
  require not @night.is_over()

  before = copy @night
  @night.act(action) catch obstacle {
    @news = news.of_obstacle(obstacle)
    return
  }

  @news = news.of_action(action, before, @night)
  @spray_age = if @night.score > before.score { 0 } else { none }
}

// Asks which way to chase, unless there's nothing to chase.
pub fn App.begin_chase(edit self) {
  if herding.first_flock_beside(@night.glen, @night.horse) is none {
    @news = news.of_obstacle(:no_flock)
  } else {
    @showing = :chase_question
  }
}

// More riders make a bigger splash.
pub fn App.spread_spray(edit self) {
  age = @spray_age else return
  ducked = @night.villagers.count(villager => villager.status == :gone(:ducked))
  @spray_age = if age < 2 + 2 * ducked { age + 1 } else { none }
}
