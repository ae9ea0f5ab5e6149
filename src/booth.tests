// Lets a test work a desk by typing lines at it, with no network or disk.
import /test/shows
import ./desk { Desk }
import ./replies
import ./session { Session }
import ./units { Instant }

pub data Booth { desk: Desk = Desk.new(), session: Session = Session.new(), now: Instant = 0 }

// Starts with an empty desk, and sends lines that mustn't be refused.
pub fn Booth.new(lines: [Text]) -> Booth {
  var booth = Booth {}
  booth.run(lines)
  booth
}

pub fn Booth.run(edit self, lines: [Text]) {
  for line in lines {
    reply = @send(line)
    if reply.starts_with("ERR") { panic("{line} was refused: {reply}") }
  }
}

// The same, from another connection.
pub fn Booth.run_elsewhere(edit self, lines: [Text]) {
  own = replace(edit @session, Session.new())
  @run(lines)
  @session = own
}

pub fn Booth.record(edit self, cues: [Str]) { @run(shows.recording(cues)) }

pub fn Booth.wait(edit self, time: Duration) { @now += time.ms() }

// Returns the reply. Only an overload keeps its explanation, since the others' never vary.
pub fn Booth.send(edit self, line: Str) -> Text {
  var reply = ""
  refused = replies.catch_refusal(() => { reply = @respond(line) }) else return reply
  code = refused.reply.cut(':').0
  if code == "ERR overload" { refused.reply } else { code }
}

fn Booth.respond(edit self, line: Str) -> Text {
  match @session.interpret(@desk, line, @now) {
    :reply(reply) => reply
    :query(query) => replies.to_query(@desk, query, @now)
    :report(:look(number)) => replies.to_look(@desk, number)
    :report(:check) => replies.to_check(@desk.rig, @desk.sheet.cues())
    :report(:cues) => {
      var lines = List<Text>()
      replies.to_cues(@desk.sheet, reply => lines.push(reply))
      lines.join("\n")
    }
    :watch => panic("watching needs a connection")
    :run(command) => {
      var draft = copy @desk  // As in the console, a change that fails is discarded.
      draft.run(command, @now)
      @desk = draft
      replies.to_command(@desk, command)
    }
  }
}
