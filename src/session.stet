// One client's side of the conversation. It decides what each line calls for, and never waits.
import ./desk { Command, Desk, View }
import ./protocol { Query, Report }
import ./refusal { Refusal }
import ./replies
import ./sheet { Edit }
import ./units { Instant, Lamp }

// An edit changes nothing until its question is answered, so it's simply lost if its client leaves.
pub type Session { view: View = :blind, unanswered: Edit? = none }

pub type Step = reply(Text) | query(Query) | report(Report) | run(Command) | watch

pub fn Session.new() -> Session { Session {} }

pub fn Session.interpret(edit self, desk: Desk, line: [u8], now: Instant) -> Step {
  // An edit is made only by an answer to its question, with the scope that was answered, and live
  // or blind as this connection is.
  claim if succeeds and result is :run(:revise(proposed, scope, view)) {
    identical(old @unanswered, some(proposed))
      and @unanswered is none
      and protocol.parse(line) == :answer(scope)
      and view == old @view
  }

  claim if succeeds and protocol.parse(line) is :propose(proposed) { @unanswered == proposed }

  // STAGE takes every lamp's level as it's asked, and not as it's answered.
  claim if succeeds and protocol.parse(line) is :propose_stage(action, number) {
    @unanswered is some(proposed)
      and proposed.action == action
      and proposed.number == number
      and every lamp: Lamp {
        proposed.settings.get(lamp) == :reach(desk.output.value.level_at(now, lamp))
      }
  }

  claim @view == if protocol.parse(line) returns :view(view) { view } else { old @view }

  // A line that can't be read calls for nothing, and leaves the view and any question as they were.
  claim if protocol.parse(line) fails { fails and identical(self, old self) }

  match protocol.parse(line) {
    :query(query) => :query(query)
    :report(report) => :report(report)
    :command(command) => :run(command)
    :watch => :watch
    :status => :reply("STATUS {desk.mode.name} {@view.name}")
    :view(view) => {
      @view = view
      :reply("OK")
    }
    :propose(proposed) => @ask(desk, proposed)
    :propose_stage(action, number) =>
      @ask(desk, Edit.reaching(action, number, desk.output.levels_at(now)))
    :answer(scope) => :run(:revise(@take_unanswered(), scope, @view))
    :cancel => {
      _ = @take_unanswered()
      :reply("OK")
    }
  }
}

fn Session.ask(edit self, desk: Desk, proposed: Edit) -> Step {
  if @unanswered is not none { fail Refusal.unanswered }
  desk.check_edit(proposed)
  @unanswered = proposed
  :reply(replies.question(proposed))
}

fn Session.take_unanswered(edit self) -> Edit { @unanswered.take() else fail Refusal.no_question }
