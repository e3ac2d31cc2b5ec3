// Runs the view with no real terminal. Time is simulated, so waiting takes no time.
import extra/term_ui as ui
import extra/tui { Color, Frame, Run }
import /src/app { App }
import /src/players { Players, solo }
import /src/view

// How long a computer takes over a move. It isn't taken from view.stet, so that a change is
// noticed.
pub const thinking_time = 1300ms

pub data Terminal { state: App, session: ui.Session }

// Returns a new game in a terminal of 80 by 24, with the rules closed.
pub fn start(seed: Int, seated: Players = solo) -> Terminal {
  var terminal = Terminal { state: App.new(seed, seated), session: ui.Session.new((80, 24)) }
  _ = terminal.press("\r")
  terminal
}

pub fn Terminal.frame(edit self) -> Frame {
  @session.render((edit provider) => with ui.View = edit provider { view.show(edit @state) })
}

pub fn Terminal.screen(edit self) -> Text { @frame().text() }

// Returns each stretch of text that has one style.
pub fn Terminal.runs(edit self) -> List<Run> { @frame().runs().flat_map(row => row) }

// Returns the texts that stand out in reverse colors.
pub fn Terminal.highlights(edit self) -> List<Text> {
  @runs().filter(run => run.style.reverse).map(run => copy run.text.trim())
}

// Returns the color of each run that contains this text, from the top of the screen down.
pub fn Terminal.colors_of(edit self, text: Str) -> List<Color> {
  @runs().filter(run => run.text.contains(text)).map(run => run.style.color)
}

pub fn Terminal.press(edit self, keys: Str) -> Text {
  @session.send_keys(keys)
  @screen()
}

// Returns a copy of the terminal on which these keys have been pressed.
pub fn Terminal.after(self, keys: Str) -> Terminal {
  var other = copy self
  _ = other.press(keys)
  other
}

pub fn Terminal.wait(edit self, time: Duration) -> Text {
  @session.advance(time)
  @screen()
}

pub type Interruption = hiding | rules | small_terminal

pub fn Terminal.interrupt(edit self, how: Interruption) -> Text {
  match how {
    :hiding => @press("h")
    :rules => @press("?\r")
    :small_terminal => {
      @session.resize((60, 20))
      expect @press("s").contains("at least 80 by 24")
      @session.resize((80, 24))
      @screen()
    }
  }
}
