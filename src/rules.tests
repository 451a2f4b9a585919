import ./fixtures { class, vehicle }

test "the sensed class and higher ones are allowed, whatever the axle count" {
  expect judge(vehicle("1", "CAR", each(0, 2, 9)), class(each("CAR", "BUS", "HEAVY"))) == :allowed
}

test "a lower class needs a reason, up to and including its maximum of axles" {
  expect judge(vehicle("1", "HEAVY", each(0, 2, 3)), class("BUS")) == :needs_reason
}

test "a lower class is refused past its maximum of axles" {
  expect judge(vehicle("1", "HEAVY", 4), class("BUS")) == :too_many_axles(3)
}

test "a lower class with no maximum takes any axle count" {
  unlimited = Class { ..class("CAR"), max_axles: none }
  expect judge(vehicle("1", "HEAVY", 99), unlimited) == :needs_reason
}

test "of two classes with the same fare, the earlier one is lower" {
  expect judge(vehicle("1", "BUS", 2), Class { ..class("CAR"), fare: 6 }) == :needs_reason
  expect judge(vehicle("1", "BUS", 2), Class { ..class("TRUCK"), fare: 6 }) == :allowed
}

test "a cheaper class is lower even if it's later in the table" {
  cheap_truck = Class { ..class("TRUCK"), fare: 5.99 }
  expect judge(vehicle("1", "BUS", 3), cheap_truck) == :needs_reason
  expect judge(vehicle("1", "BUS", 5), cheap_truck) == :too_many_axles(4)
}
