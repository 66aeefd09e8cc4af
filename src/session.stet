// One player's game, which answers each command with text.
import ./command { Command, Window, whole_trace }
import ./round { Round }
import ./seismogram { Index, Seed }
import ./totals { Totals }
import ./wording

pub type Session { round: Round, totals: Totals = Totals {} }

pub fn Session.new(seed: Seed) -> Session { Session { round: Round(seed) } }

pub fn Session.greeting(self) -> Text {
  "{wording.welcome}{@show(whole_trace)}{wording.prompt(@round.stage)}"
}

// `spare_seed` is used if the player asks for a new trace and names no seed.
pub fn Session.respond(edit self, request: Command, spare_seed: Seed) -> Text {
  reply = match request {
    :pick_next(index) => if @round.stage is :needs_p { @pick_p(index) } else { @pick_s(index) }
    :pick_p(index) => @pick_p(index)
    :pick_s(index) => @pick_s(index)
    :new_trace(seed) => @deal(seed else spare_seed)
    :show(window) => @show(window)
    :totals => wording.running_totals(@totals)
    :help => wording.help()
    :blank => ""
    :invalid(mistake) => wording.mistake(mistake)
    :quit => return wording.goodbye
  }

  reply + wording.prompt(@round.stage)
}

fn Session.deal(edit self, seed: Seed) -> Text {
  @round = Round(seed)
  @show(whole_trace)
}

fn Session.show(self, window: Window) -> Text {
  wording.trace_part(@round.samples, @round.stage, window)
}

fn Session.pick_p(edit self, index: Index) -> Text {
  @round.pick_p(index) catch reason { return wording.refusal(reason) }
  "Your P pick is {index}.\n"
}

fn Session.pick_s(edit self, index: Index) -> Text {
  score = @round.pick_s(index) catch reason { return wording.refusal(reason) }
  @totals.p.add(score.p)
  @totals.s.add(score.s)
  wording.score(score) + wording.running_totals(@totals)
}
