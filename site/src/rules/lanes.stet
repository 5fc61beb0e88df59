// The lanes of Calendar's timeline. Their marks come from the jobs that Calendar lists.
import time { Date }
import ./batches { Batch }
import ./hatchery { Hatchery }
import ./schedule { Occasion }

pub data Lane { batch: Batch, marks: List<Occasion> }

pub fn of(log: Hatchery, today: Date) -> List<Lane> {
  // Each batch has a lane, and they keep their order.
  claim if batches.everywhere(log) returns all { result.map(lane => lane.batch) == all }

  // A lane's marks are just the jobs that are listed for its batch, each once and on its day.
  claim if schedule.listings(log, today) returns listings {
    every lane in result {
      lane.marks == listings
        .map(listing => listing.occasion)
        .filter(occasion => occasion.kinship == lane.batch.kinship)
    }
  }

  // No listed job is left without a mark, and none is marked in two lanes.
  claim if schedule.listings(log, today) returns listings {
    every listing in listings {
      any lane in result { lane.marks.has(listing.occasion) }
    }
  }

  claim every later in 0..result.size {
    every earlier in 0..later { result[earlier].batch.kinship != result[later].batch.kinship }
  }

  listed = schedule.listings(log, today).map(listing => listing.occasion)
  going = batches.everywhere(log)
  prove every occasion in listed {
    any batch in going { batch.kinship == occasion.kinship }
  }

  going.map(batch => Lane {
    batch,
    marks: listed.filter(occasion => occasion.kinship == batch.kinship),
  })
}
