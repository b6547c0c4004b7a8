import ./amounts { ByteCount }
import ./hours { day }

fn three_purses() -> List<Purse> {
  List.filled_by(3, me => Purse(me, [[34; 7], [33; 7], [33; 7]]))
}

test "each purse starts with its own share" {
  expect three_purses().map(purse => Int(purse.balance)) == [34, 33, 33]
}

test "a purse starts each day with that day's share, week after week" {
  var purse = Purse(0, [[10, 0, 30, 40, 50, 60, 70]])
  for (today, share) in [(0, 10), (1, 0), (6, 70), (7, 10), (16, 30)] {
    purse.turn_to(today)
    expect purse.balance == share
  }
}

test "a gift arrives once, however its statements are lost, repeated or reordered" {
  var giver = Purse(0, [[50; 7]; 2]), taker = Purse(1, [[50; 7]; 2])
  giver.give(1, 10)
  first = giver.statement()
  giver.give(1, 5)
  for statement in [giver.statement(), first, giver.statement()] { taker.collect(0, statement) }
  expect giver.balance == 35 and taker.balance == 65
}

test "yesterday's balance and gifts are worth nothing today" {
  var giver = Purse(0, [[50; 7]; 2]), taker = Purse(1, [[50; 7]; 2])
  giver.give(1, 10)
  taker.spend(20)
  taker.turn_to(1)
  taker.collect(0, giver.statement())
  expect taker.balance == 50
  taker.spend(50)
  taker.turn_to(each(0, 1))
  expect taker.balance == 0
}

type Who = Int where 0 <= it < 3
type Step = spend(Who, u8) | give(Who, Who, u8) | deliver(Who, u8) | midnight

test "purses never hold more than is left of the day's allowance" (steps: List<Step>) {
  var purses = three_purses(), sent = List<(Size, Statement)>(), today = 0, spent = 0
  for step in steps {
    match step {
      :spend(who, most) => {
        purses[who].turn_to(today)
        bytes = min(Int(most), purses[who].balance)
        purses[who].spend(bytes)
        spent += bytes
      }
      :give(who, to, most) => {
        purses[who].turn_to(today)
        purses[who].give(to, min(Int(most), purses[who].balance))
        sent.push((who, purses[who].statement()))
      }
      :deliver(who, pick) => if sent.size > 0 {
        (sender, statement) = sent[Int(pick) % sent.size]
        purses[who].turn_to(today)
        purses[who].collect(sender, statement)
      }
      :midnight => {
        today += 1
        spent = 0
      }
    }

    expect spent + purses.sum(purse => if purse.day == today { purse.balance } else { 0 }) <= 100
  }
}

// A device acts once a second, and gives at most once each time.
test "any allowance can change hands in every second of a day" (allowance: ByteCount) {
  halves: List<WeekOfShares> = [[allowance - allowance / 2; 7], [allowance / 2; 7]]
  var purses = [Purse(0, halves), Purse(1, halves)]
  for _ in 0..day {
    for (from, to) in [(1, 0), (0, 1)] {
      purses[from].give(to, purses[from].balance)
      purses[to].collect(from, purses[from].statement())
    }
  }

  expect purses[0].balance == 0 and purses[1].balance == allowance
  expect purses[0].given[1] == day * allowance
}
