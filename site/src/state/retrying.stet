// Saving again, since nothing tells the page when full storage has room.
import json { Json }
import storage

pub const retry_delay = 2s

pub helper retry_failed_saves<T: Json + Copy + Owned>(saved: storage.slot<T>) {
  pub live has_failed = saved.has_failed

  task save_again {
    run while @has_failed

    loop {
      await sleep(retry_delay)
      saved.change(_ => {})
    }
  }
}
