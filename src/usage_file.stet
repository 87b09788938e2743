// Keeps a distributor's usage in a file between runs, stamped with the machine's clocks.
import io
import json
import unix
import ./pacing { Pacer, Stamp, Usage }

pub data Damaged { message: Text }

// Only Linux has this file. Any failure counts as having no id, since that can't break a limit.
pub fn read_boot_id() -> Text? {
  text = io.read_text("/proc/sys/kernel/random/boot_id") catch _ { return none }
  if text.is_blank() { none } else { text.trim() }
}

pub fn stamp(boot_id: Text?) -> Stamp {
  Stamp {
    date: Clock.now(),
    uptime: Duration.from_ms(unix.Process.read_clock(:since_boot) / 1_000_000),
    boot_id,
  }
}

pub fn load(file: Path, boot_id: Text?) -> Usage {
  // Earlier runs are only taken to have sent nothing if there's no file.
  claim before io.read(path, _) { identical(path, file) }
  claim if succeeds {
    io.read failed io.Error { reason: :missing, .. } or any io.read(_, _) returned contents {
      json.decode_saved<Usage>(contents) returns saved and saved == result
    }
  }

  contents = io.read(file) catch io.Error { reason: :missing, .. } {
    return Usage { stamp: stamp(boot_id) }
  }

  json.decode_saved<Usage>(contents) catch e { fail Damaged { message: "{file} is damaged: {e}" } }
}

// If a request is about to be sent, `next_timeout` is the longest that it can take.
pub fn save(file: Path, boot_id: Text?, pacer: Pacer, next_timeout: Duration?) {
  // What's saved is this pacer's usage, in this file.
  claim if succeeds {
    any Pacer.usage(asked, _, _, timeout) returned usage {
      identical(asked, pacer)
        and timeout == next_timeout
        and any io.save(path, contents, _) returned _ {
          identical(path, file) and contents == json.encode(usage).bytes
        }
    }
  }

  // The stamp is read last, so that a stall in between can only make the next run wait longer.
  claim before stamp { Clock.monotonic called }
  claim before Pacer.usage(_, stamped, now, _) {
    stamp returned stamped and stamped.boot_id == boot_id and Clock.monotonic returned now
  }

  now = Clock.monotonic()
  io.save(file, json.encode(pacer.usage(stamp(boot_id), now, next_timeout)))
}
