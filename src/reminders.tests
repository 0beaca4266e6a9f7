// How mail gets through while the relay is down. The notices_of_*.tests files have what it says.
import random
import server/scenarios { checkpoint, set_peer, wait }
import ../share/wall_time { day }
import ./mailbox { lines_to, mail_after }
import ./main { play }
import ./occasions
import ./village { Village }

with scenarios

// The lines that a round of mail would send them from these rows. Sue is the secretary.
pub fn next_mail(db: State, to: Str, now: WallTime) -> List<Text> {
  current = notices.current(db, now.date().at(now.time_of_day()), ["sue"])
  news(current.filter(notice => notice.to == to), db.told.get(to) else [], now)
}

test "news that was held up arrives in the order that it happened" {
  play(() => {
    village = Village()
    wait(1m)
    since = checkpoint()
    set_peer("smtp", :down)
    id = village.book("Rotary", village.bo, "03-03 10:00-11:00")
    wait(6m)
    village.cancel(id)
    wait(5m)
    set_peer("smtp", :ok)
    wait(30m)
    expect lines_to("ann", since) == [
      "ann: Please give the key to Bo at Choir on Tue 2 Mar, 19:30–21:00.",
      "ann: The handover from Ann to Bo at Choir on Tue 2 Mar, 19:30–21:00 is off.",
    ]
  })
}

test "the last mail about a handover is true, whatever the relay did meanwhile" {
  set_time_limit(2m)
  var dice = random.new(each(1..=12))
  play(() => {
    village = Village()
    wait(1m)
    since = checkpoint()
    _ = village.book("Rotary", village.bo, "03-03 10:00-11:00")
    var is_off = false
    for _ in 0..12 {
      match dice.below(6) {
        0 => set_peer("smtp", :ok, optional: true)
        1 | 2 => set_peer("smtp", :down, optional: true)
        else => {
          is_off = not is_off
          village.sue.client.send(
            Server.occasions.set_called_off(village.choir, day("03-02"), is_off)
          )
        }
      }

      wait(1m * dice.below(12))
    }

    set_peer("smtp", :ok, optional: true)
    wait(1h)
    last = lines_to("ann", since).last() else ""
    expect last.starts_with("ann: Please give") == not is_off
  })
}

test "a mail that's given up isn't sent again, and doesn't hold back later news" {
  play(() => {
    village = Village()
    wait(1m)
    is_refused = each(false, true)
    set_peer("smtp", if is_refused { :status(550) } else { :down })
    _ = village.book("Rotary", village.ann, "03-10 10:00-11:00")
    wait(if is_refused { 6m } else { 74h })
    set_peer("smtp", :ok)
    expect mail_after(() => _ = village.book("Scouts", village.ann, "03-11 10:00-11:00"))
      == ["ann: You're guiding Scouts on Thu 11 Mar, 10:00–11:00."]
  })
}
