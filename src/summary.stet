// What the parent reads at the end of a run.
import unicode
import ./amounts { size_text }
import ./hours { time_text }
import ./house { House }
import ./plan { Plan }
import ./tally { Delivery }
import ./weekdays { day_text }

fn delivery_row(plan: Plan, delivery: Delivery) -> List<Text> {
  file = plan.files[delivery.file]
  outcome = match delivery.progress {
    :ready(time) => time_text(time, plan.start)
    :waiting(checked) => "not ready: has {size_text(checked)}"
    :no_room => "not ready: no room for it"
  }

  [plan.devices[delivery.device].name, file.name, size_text(file.size), outcome]
}

fn deliveries_table(house: House) -> Text {
  var rows: List<List<Text>> = [["For", "File", "Size", "Ready"]]
  for delivery in house.tally.deliveries { rows.push(delivery_row(house.plan, delivery)) }
  unicode.format_table(rows, [:left, :left, :right])
}

fn traffic_table(house: House) -> Text {
  var rows: List<List<Text>> = [["Device", "From outside", "From the house", "Passed on"]]
  for number, traffic in house.tally.traffic {
    amounts = [traffic.fetched, traffic.received, traffic.shared].map(bytes => size_text(bytes))
    rows.push([house.plan.devices[number].name] + amounts)
  }

  unicode.format_table(rows, [:left, :right, :right, :right])
}

fn days_table(house: House) -> Text {
  var rows: List<List<Text>> = [["Day", "Downloaded", "Allowance"]]
  for index, bytes in house.meter {
    rows.push([
      day_text(index, house.plan.start),
      size_text(bytes),
      size_text(house.plan.allowance),
    ])
  }

  unicode.format_table(rows, [:left, :right, :right])
}

fn totals_table(house: House) -> Text {
  delivered = house.tally.deliveries.sum(delivery => match delivery.progress {
    :ready(_) => house.plan.files[delivery.file].size
    :waiting(checked) => checked
    :no_room => 0
  })

  var rows: List<List<Text>> = [
    ["Delivered", size_text(delivered)],
    ["Downloaded", size_text(house.meter.sum())],
    ["Fetched twice", size_text(house.tally.fetched_twice)],
    ["Messages dropped", house.network.dropped.with_commas()],
    ["Damaged pieces", house.tally.damaged_pieces.with_commas()],
    ["Sudden shutdowns", house.tally.shutdowns.with_commas()],
  ]

  if house.plan.stream is not none {
    rows.insert(2, ["Streamed", size_text(house.tally.streamed)])
  }

  unicode.format_table(rows, [:left, :right])
}

pub fn text(house: House) -> Text {
  [deliveries_table(house), totals_table(house), days_table(house), traffic_table(house)].join("\n")
}
