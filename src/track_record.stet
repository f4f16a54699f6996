// What each publisher has done with a writer's verses, to help them order a line-up. An admin gets
// the same for the whole studio.
import server/backend { Now, User }
import ./access
import ./state { State }
import ./tracking

pub data Record { reading: Int = 0, bought: Int = 0, passed: Int = 0, ran_out: Int = 0 }

// Gives the records by publisher id. One that's in none of the line-ups has none.
export query by_publisher(user: User, db: State, now: Now) -> Map<Text, Record> {
  var records = Map<Text, Record>()
  for verse in access.studio_verses(db, user, now) {
    for stop in tracking.stops_of(db, verse.journey, now) {
      edit record = records.get_or_insert(stop.publisher_id, Record {})
      match stop.outcome {
        :reading => record.reading += 1
        :bought => record.bought += 1
        :passed => record.passed += 1
        :ran_out => record.ran_out += 1
        :waiting => {}
      }
    }
  }

  records
}
