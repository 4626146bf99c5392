import tasks
import server/scenarios { TestClient, kill, start, wait }
import ./account { joined, signed_in }
import ./corrections { correct }
import ./main { play }
import ./people { invited }
import ./reports { report }
import ./survey

with scenarios

// The report numbers of each animal that's counted.
pub fn counted(ranger: TestClient) -> List<List<Int>> {
  ranger.send(Server.survey.of_winter(none)).animals.map(animal => animal.numbers())
}

// The animals that have these reports, as the ranger sees them now.
pub fn see_all(ranger: TestClient, numbers: [Int]) -> Seen<List<Animal>> {
  found = ranger.send(Server.survey.of_winter(none)).animals
  Seen.of(found.filter(animal => animal.numbers().any(number => numbers.has(number))))
}

pub fn see(ranger: TestClient, number: Int) -> Seen<Animal> {
  Seen.of(see_all(ranger, [number]).value[0])
}

pub fn join_reports(ranger: TestClient, numbers: [Int]) {
  _ = ranger.send(Server.trails.join(see_all(ranger, numbers)))
}

// Returns the ranger and Ann, who has sent reports 1 to 4.
fn four_lynx_reports() -> (TestClient, TestClient) {
  ann = joined("ann")
  for hours in 0..4 { report(ann, :lynx, :old_mill, :east, hours_ago: hours) }
  (signed_in("admin"), ann)
}

test "joining lowers the count, and each separation puts one back, even after a restart" {
  play(() => {
    (ranger, _) = four_lynx_reports()
    join_reports(ranger, [1, 2, 4])
    kill()
    start([])
    expect counted(ranger) == [[1, 2, 4], [3]]
    ranger.send(Server.trails.separate(see(ranger, 1), 1))
    expect counted(ranger) == [[1], [2, 4], [3]]
    ranger.send(Server.trails.separate(see(ranger, 4), 4))
    expect counted(ranger) == [[1], [2], [3], [4]]
    expect ranger.send(Server.tracks.list()).all(it => it.standing is :alone)
  })
}

test "two trails join under the older one's number, and break up into single reports" {
  play(() => {
    (ranger, _) = four_lynx_reports()
    join_reports(ranger, [3, 4])
    join_reports(ranger, [1, 2])
    expect counted(ranger) == [[1, 2], [3, 4]]
    expect ranger.send(Server.trails.join(see_all(ranger, [1, 3]))).name() == "Lynx trail 1"
    expect counted(ranger) == [[1, 2, 3, 4]]
    ranger.send(Server.trails.break_up(see(ranger, 1)))
    expect counted(ranger) == [[1], [2], [3], [4]]
  })
}

test "two rangers claim the same report at once, and it ends up in one trail" {
  play(() => {
    ((ranger, _), (other, _)) = (four_lynx_reports(), invited("ingrid", :ranger))
    rangers = [copy ranger, other]
    joins = [see_all(ranger, [1, 2]), see_all(ranger, [2, 3])]
    simulate(only: [], () => {
      replies = tasks.map_index(2, i => rangers[i].post_call(Server.trails.join(joins[i])))
      expect replies.count(reply => reply.status() == 200) == 1
      expect replies.count(reply => reply.contains(changed_message)) == 1
    })

    expect counted(ranger) == [[1, 2], [3], [4]] or counted(ranger) == [[1], [2, 3], [4]]
  })
}

test "a join is saved whole and once, even if the server crashes or its disk fails" {
  play(() => {
    (ranger, _) = four_lynx_reports()
    (same_call, joining) =
      (ranger.with_header("idempotency-key", "k1"), Server.trails.join(see_all(ranger, [1, 2, 3])))
    _ = simulate(() => same_call.post_call(joining))
    expect same_call.send(joining).number == 1
    expect counted(ranger) == [[1, 2, 3], [4]]
  })
}

test "a decision from a screen that's behind is refused" {
  play(() => {
    (ranger, ann) = four_lynx_reports()
    join_reports(ranger, [1, 2])
    trail = see(ranger, 1)
    join_reports(ranger, [1, 3])
    expect ranger.send(Server.trails.break_up(trail)) fails e and e.message == changed_message
    expect ranger.send(Server.trails.separate(trail, 2)) fails e and e.message == changed_message

    both = see_all(ranger, [1, 4])
    if each(true, false) { ann.send(Server.reports.withdraw(3)) } else { correct(ranger, 4, :fox) }
    expect ranger.send(Server.trails.join(both)) fails e and e.message == changed_message
  })
}

test "what can't be one animal isn't joined, and what isn't joined can't be separated" {
  play(() => {
    (ranger, _) = four_lynx_reports()
    correct(ranger, 4, :fox)
    expect join_reports(ranger, [1, 4]) fails e and e.message.contains("one species")
    expect join_reports(ranger, [1]) fails e and e.message.contains("at least two")
    expect join_reports(ranger, []) fails e and e.message.contains("at least two")
    twice: List<Animal> = [see(ranger, 1).value, see(ranger, 1).value]
    expect ranger.send(Server.trails.join(Seen.of(twice))) fails e and e.kind is :invalid
    expect ranger.send(Server.trails.separate(see(ranger, 1), 1)) fails e and e.kind is :invalid
    join_reports(ranger, [1, 2])
    expect ranger.send(Server.trails.separate(see(ranger, 1), 3)) fails e and e.kind is :invalid
  })
}

test "a report leaves its trail if it's taken back, set aside or given another species" {
  play(() => {
    (ranger, ann) = four_lynx_reports()
    join_reports(ranger, [1, 2, 3, 4])
    correct(ranger, 1, :lynx)
    expect counted(ranger) == [[1, 2, 3, 4]]
    correct(ranger, 1, :fox)
    correct(ranger, 2, :lynx, is_set_aside: true)
    expect counted(ranger) == [[1], [3, 4]]
    ann.send(Server.reports.withdraw(2))
    expect counted(ranger) == [[1], [4]] and see(ranger, 4).value.trail is none
  })
}

test "each winter has its own count" {
  play(() => {
    (ranger, _) = four_lynx_reports()
    last_winter = see_all(ranger, [1]).value
    kill()
    wait(300 * 24h)
    start([])
    next = signed_in("admin")
    report(next, :lynx, :old_mill, :east)
    expect counted(next) == [[5]]
    earlier = next.send(Server.survey.of_winter(2026))
    expect earlier.animals.size == 4 and earlier.winters == [2026, 2027]
    across = Seen.of(last_winter + see_all(next, [5]).value)
    expect next.send(Server.trails.join(across)) fails e and e.message.contains("one winter")
  })
}

test "a walker can't join or separate reports, even their own" {
  play(() => {
    (ranger, ann) = four_lynx_reports()
    join_reports(ranger, [1, 2])
    expect ann.send(Server.trails.join(see_all(ranger, [3, 4]))) fails e and e.kind is :forbidden
    expect ann.send(Server.trails.separate(see(ranger, 1), 1)) fails e and e.kind is :forbidden
    expect ann.send(Server.trails.keep_apart(see_all(ranger, [3, 4]))) fails e
      and e.kind is :forbidden
    expect ann.send(Server.trails.break_up(see(ranger, 1))) fails e and e.kind is :forbidden
  })
}
