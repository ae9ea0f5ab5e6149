// Held lamps, as other connections and a restart see them.
import server/scenarios { checkpoint, wait, write_bytes }
import /src/main { prepare, receive, restart_after_power_cut, send, with_server }
import /test/shows

with scenarios

test "holds reach a watcher and outlast their connection, but not a restart" {
  with_server(() => {
    prepare(shows.spare_lamp)
    prepare(["JUMP 1"])
    expect send("dimmers", "WATCH") == "LEVELS 1 1=60 2=0 3=0"
    expect send("operator", "AT 2-3=10 3=30") == "OK 1 1=60 2=10 3=30"
    expect receive("dimmers") == "LEVELS 1 1=60 2=10 3=30"
    expect send("operator", "AT IN 2") == "ERR usage: AT lamps=level ... [IN seconds]"
    expect write_bytes("operator", "x".repeat(9_000), 1s).is_closed()
    expect send("newcomer", "HELD") == "HELD 2=10 3=30"

    prepare(["TIME 1 1 1"])  // This saves the show while the lamps are held.
    restart_after_power_cut()
    expect send("after", "HELD") == "HELD"
  })
}

test "a watcher is sent every step of an AT's fade, and of a cue's once its lamp is released" {
  with_server(() => {
    prepare(shows.spare_lamp)
    prepare(["TIME 1 4 4"])
    expect send("dimmers", "WATCH") == "LEVELS out 1=0 2=0 3=0"
    expect send("operator", "AT 1=100 IN 3") == "OK out 1=100 2=0 3=0"
    wait(4s)
    expect receive("dimmers")
      == List.filled_by(100, step => "LEVELS out 1={step + 1} 2=0 3=0").join("\n")

    pressed = checkpoint().at
    expect send("operator", "GO") == "OK 1 1=100 2=0 3=0"

    // The cue has the lamp at 30 from 2,000 to 2,066 ms, and sending takes some of that time.
    wait(Duration.from_ms(pressed + 2_033 - checkpoint().at))
    expect send("operator", "RELEASE 1-2") == "OK 1 1=60 2=0 3=0"
    wait(3s)
    levels = [100] + List.filled_by(31, step => 30 + step)
    expect receive("dimmers") == levels.map(level => "LEVELS 1 1={level} 2=0 3=0").join("\n")
  })
}

test "a cue that's recorded in mid-fade has the levels that it was asked at, after a power cut too" {
  with_server(() => {
    prepare(shows.spare_lamp)
    prepare(["JUMP 1", "AT 3=10 IN 1000"])
    wait(550s)
    expect send("designer", "RECORD 4 STAGE 1=5")
      == "ERR usage: RECORD cue [lamps=level ...], or RECORD cue STAGE"
    prepare(["RECORD 4 STAGE"])
    wait(500s)
    expect send("assistant", "SET 1 1=50\nTRACK").ends_with("\nOK")
    prepare(["TRACK"])
    restart_after_power_cut()
    expect send("after", "LOOK 4") == "LOOK 4 1=60 2=0 3=5"
  })
}
