import ./samples { volume_of }

const divided: Str = "1:1=1 1:2-4=2"

fn supply_of(volumes: [Volume], cited: Str = "another") -> PositionSupply {
  PositionSupply.of(volumes, volumes.map(_ => true), cited, "rashi")
}

fn PositionSupply.positions(self) -> List<Size> {
  List.filled_by(20, position => Size(position)).filter(position => @suppliers.anyone_has(position))
}

test "a position that an edition divides takes all of its verses, from any of its volumes" {
  (a, b) = (volume_of("a", divided, "rashi/1:1-3/1"), volume_of("b", divided, "rashi/1:4/1"))
  expect supply_of([copy a]).positions() == [1]
  expect supply_of([copy a, copy b]).positions() == [1, 2]
  expect supply_of([copy a, Volume { ..copy b, edition: "other" }]).positions() == [1]
  expect supply_of([a, b], cited: divided).positions().is_empty()
}

test "a position is lost with a share of it, unless a copy or another edition makes up for that" {
  volumes = [
    volume_of("a", divided, "rashi/1:1-3/1"),
    volume_of("b", divided, "rashi/1:4/1"),
    volume_of("c", divided, "rashi/1:4/1"),
    volume_of("d", "5:1-2=1-2", "rashi/5:1/1"),
  ]

  var supply = supply_of(volumes)
  expect supply.lost_without(0) == [2]
  expect supply.lost_without(1).is_empty()
  supply.remove(1)
  expect supply.lost_without(2) == [2]
  supply.remove(0)
  expect supply.positions() == [1] and supply.lost_without(2).is_empty()
  expect supply.lost_without(3) == [1]
}
