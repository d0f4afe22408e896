// The sentences in which the page explains the rules' answers.
import ./plan { Place }

pub fn place_name(place: Place) -> Text {
  match place {
    :unbuilt => "not yet built"
    :floor => "build-up floor"
    :lane(lane) => "lane {lane.letter}"
    :aisle(_) => "aisle"
    :aboard(flight) => "{flight.city} flight"
  }
}
