// The mural register's server.
import error
import json { Json }
import web
import ./paging
import ./sight
import ./threats { Mural, Spot }
import ./walls { Wall }
import ./wire { Meters, Position, length, point }

data MuralRecord is Json {
  id: Text,
  title: Text,
  left: Position,
  right: Position,
  bottom: Meters,
  top: Meters,
  spots: List<SpotRecord>,
}

data SpotRecord { name: Text, position: Position, eye_height: Meters }

pub fn read_murals(api: web.Client) -> List<Mural> {
  claim if succeeds {
    last paging.read_list<MuralRecord> returned list and result.size == list.items.size
  }

  list = paging.until_steady(() => paging.read_list<MuralRecord>(api, "murals", mural => mural.id))
  list.items.map(record => record.to_mural())
}

fn MuralRecord.to_mural(self) -> Mural {
  // Every spot counts, however many there are.
  claim if succeeds {
    result.spots.size == @spots.size and every at, spot in @spots {
      result.spots[at].name == spot.name
        and result.spots[at].point == point(spot.position)
        and result.spots[at].eye.height == length(spot.eye_height)
    }
  }

  wall = Wall(point(@left), point(@right), length(@bottom), length(@top)) catch problem {
    fail error.other("mural {@id}: {problem.message}")
  }

  spots = @spots.map(spot => {
    position = point(spot.position)
    eye = sight.eye_at(wall, position, length(spot.eye_height)) else fail error.other(
      "mural {@id}: spot {spot.name} isn't in front of it. Are its left and right ends swapped?"
    )
    Spot { name: spot.name, point: position, eye }
  })

  Mural { id: @id, title: @title, wall, spots }
}
