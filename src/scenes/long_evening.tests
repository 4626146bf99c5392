// Compares the server with a plain model, through any run of joins, separations and corrections.
import server/scenarios { TestClient }
import ../account { joined, signed_in }
import ../corrections { correct }
import ../main { play }
import ../reports { report }
import ../trails { counted, join_reports, see }

type Number = Int where 1 <= it <= 6

type Step =
  | join(Number, Number)
  | separate(Number)
  | break_up(Number)
  | set_aside_and_restore(Number)
  | withdraw(Number)

// Each animal is a list of report numbers.
data Model { animals: List<List<Int>> }

fn Model.animal_with(self, number: Int) -> List<Int>? { @animals.first_where(it => it.has(number)) }

fn Model.remove(edit self, numbers: [Int]) {
  for edit animal in @animals { animal.retain(number => not numbers.has(number)) }
  @animals.retain(animal => not animal.is_empty())
}

fn Model.make_one(edit self, numbers: [Int]) {
  @remove(numbers)
  @animals.push(numbers.sorted())
}

// Takes the step on both, unless the page wouldn't offer it.
fn take_step(edit model: Model, ranger: TestClient, walker: TestClient, step: Step) {
  match step {
    :join(a, b) => {
      (some(one), some(other)) = (model.animal_with(a), model.animal_with(b)) else return
      if one == other { return }
      join_reports(ranger, [a, b])
      model.make_one(one + other)
    }
    :separate(number) => {
      if (model.animal_with(number)?.size else 0) < 2 { return }
      ranger.send(Server.trails.separate(see(ranger, number), number))
      expect counted(ranger).size == model.animals.size + 1
      model.make_one([number])
    }
    :break_up(number) => {
      animal = model.animal_with(number) else return
      if animal.size < 2 { return }
      ranger.send(Server.trails.break_up(see(ranger, number)))
      for member in animal { model.make_one([member]) }
    }
    :set_aside_and_restore(number) => {
      correct(ranger, number, :lynx, is_set_aside: true)
      correct(ranger, number, :lynx)
      if model.animal_with(number) is not none { model.make_one([number]) }
    }
    :withdraw(number) => {
      walker.send(Server.reports.withdraw(number - 1))
      model.remove([number])
    }
  }
}

test "the animals match a plain model after every step" (steps: [Step; 20]) with scenarios {
  set_time_limit(5m)
  play(() => {
    (ranger, walker) = (signed_in("admin"), joined("ann"))
    var model = Model { animals: [] }
    for number in 1..=6 {
      report(walker, :lynx, :old_mill, :east, hours_ago: number)
      model.make_one([number])
    }

    // Starting with two trails gives the other steps something to undo.
    opening: List<Step> = [:join(1, 2), :join(2, 3), :join(4, 5)]
    for step in opening + steps {
      take_step(edit model, ranger, walker, step)
      expect counted(ranger) == model.animals.sorted()
    }
  })
}
