// A data folder that an earlier build wrote.
import server/scenarios { set_disk_fault }
import ../main { with_server_on }
import ./client { get, peaks, send }
import ./people { restart_after_power_loss }

with scenarios

// The last build whose seals had just one turn wrote this journal, so don't make it again. It has
// README.md's `demo`, and `mono`, whose one track is "AaBb CcDd".
const old_journal_0: [u8] = embed "../../test/one_turn_seals/state.0"
const old_journal_1: [u8] = embed "../../test/one_turn_seals/state.1"

fn with_old_seals(scenario: fn()) {
  with_server_on([("data/state.0", old_journal_0), ("data/state.1", old_journal_1)], scenario)
}

test "seals that an earlier build stored keep their stretches, clearances and versions" {
  with_old_seals(() => {
    expect send("rosa", "SEAL demo witness quechua 0 1 spanish 2 3") == "OK 4"
    restart_after_power_loss()
    expect send("rosa", "ORDER demo") == "OK 4 1\nwitness quechua 0 1 spanish 2 3 ana"
    expect send("rosa", "ORDER mono") == "OK 2 2\np sala 0 1 sala 2 3\nq sala 3 4 sala 3 4"
    expect get("ana", "demo quechua 0") == "AaBb" and get("ana", "demo spanish 1") == "GgHh"
    expect get("beto", "demo quechua 0") == "..Bb" and get("beto", "demo spanish 1") == "..Hh"
  })
}

test "a seal that an earlier build stored can be extended" {
  with_old_seals(() => {
    expect send("rosa", "EXTEND demo witness 1\nquechua 2 3 spanish 3 4") == "OK 5"
    expect send("rosa", "EXTEND mono p 1\nsala 1 2 sala 1 2") == "OK 3"
    for _ in 0..2 {
      expect get("ana", "demo quechua 1") == "CcDd" and get("rosa", "demo quechua 1") == "..Dd"
      expect get("ana", "mono sala 0") == "...."
      restart_after_power_loss()
    }
  })
}

test "a recording that an earlier build stored has a waveform, even on a full disk" {
  with_old_seals(() => {
    set_disk_fault(:full, optional: true)  // Nothing should run into it.
    expect peaks("ana", "demo quechua 0 2 2") == "OK 4 2; 24897 25154; 25411 25668"
    expect peaks("beto", "demo quechua 0 2 2") == "OK 4 2; 0 25154; 25411 25668"
  })
}
