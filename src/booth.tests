// Lets a test work a desk by typing lines at it, with no network or disk.
import ./desk { Desk }
import ./protocol { Misuse }
import ./refusal { Refusal }
import ./replies

pub data Booth { desk: Desk = Desk.new() }

// Starts with an empty desk, and sends lines that mustn't be refused.
pub fn Booth.new(lines: [Str]) -> Booth {
  var booth = Booth {}
  booth.run(lines)
  booth
}

pub fn Booth.run(edit self, lines: [Str]) {
  for line in lines {
    reply = @send(line)
    if reply.starts_with("ERR") { panic("{line} was refused: {reply}") }
  }
}

// Returns the reply, leaving out a refusal's fixed explanation.
pub fn Booth.send(edit self, line: Str) -> Text {
  @respond(line) catch e {
    match e {
      Refusal(reason) => "ERR {reason.name}"
      Misuse(_) => "ERR usage"
    }
  }
}

fn Booth.respond(edit self, line: Str) -> Text {
  match protocol.parse(line) {
    :query(query) => replies.to_query(@desk, query)
    :command(command) => {
      var draft = copy @desk  // As in the store, a change that fails is discarded.
      draft.run(command)
      @desk = draft
      "OK"
    }
  }
}
