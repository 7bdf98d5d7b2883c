import ../share/days { march }
import ../share/parties { at_dawn }
import ../share/plans { north, plan_for, south }

// Its drivers can all leave from the 1st to the 5th, and it leaves on the 3rd.
pub fn convoy_of(driver_ids: [Str]) -> Convoy {
  members = driver_ids.map(driver_id => Member { driver_id, plan: plan_for(north, 1, 5) })
  Convoy { route: north, arrangements: at_dawn(3), members }
}

test "a convoy takes two drivers who are going the same way on its day" {
  ann = Member { driver_id: "ann", plan: plan_for(north, 1, 3) }
  bo = Member { driver_id: "bo", plan: plan_for(north, 3, 5) }
  expect can_travel_together([copy ann, copy bo], north, march(3))
  expect not can_travel_together([copy ann, copy bo], north, march(each(2, 4)))
  expect not can_travel_together([copy ann, copy bo], south, march(3))
  expect not can_travel_together([ann], north, march(3))
}

expect convoy_of(["ann", "bo", "cy"]).without("bo") == convoy_of(["ann", "cy"])
expect convoy_of(["ann", "bo"]).without("bo") is none
