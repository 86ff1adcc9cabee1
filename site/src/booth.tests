test "however many are in the booth, each has their own spot inside the glass" {
  count = each(1..=20)
  var spots = List<Spot>()
  for index in 0..count {
    spot = spot_for(index, count)
    expect 55.0 < spot.x < 385.0
    expect spots.all(other => other.y != spot.y or (other.x - spot.x).abs() > 45.0)
    spots.push(spot)
  }
}
