// The index during a writer's turn, with the changes that have yet to be journaled. A request can
// read the index directly, but can only change it by these methods, which queue each change.
import ./bookings { PickupId }
import ./cars { CarId }
import ./index { Change, Index, Outcome }
import ./nearest { Nearest }
import ./status { Status }

pub type Draft { pub readonly index: Index, pub readonly unsaved: List<Status> = [] }

pub fn Draft.new(take index: Index) -> Draft { Draft { index } }

// A request that may change the index.
pub type Update =
  | change(Change)
  | book(PickupId, Nearest)
  | assign(PickupId, CarId)
  | release(PickupId)

// What came of an update. A `booking` has the pickup's car, or none if it was refused.
pub type Reply = outcome(Outcome) | booking(CarId?)

pub fn Reply.is_refusal(self) -> Bool { self is :outcome(:stale | :missing) | :booking(none) }

pub fn Draft.perform(edit self, update: Update) -> Reply {
  // The reply is what the update's own method returned, for the update's own numbers.
  claim match update {
    :change(change) => any Draft.apply(_, made) returned outcome {
      made == change and result == :outcome(outcome)
    }
    :book(pickup, wanted) => any Draft.book(_, made, asked) returned booked {
      made == pickup and asked == wanted and result == :booking(booked)
    }
    :assign(pickup, id) => any Draft.assign(_, made, asked) returned booked {
      made == pickup and asked == id and result == :booking(booked)
    }
    :release(pickup) => any Draft.release(_, made) returned outcome {
      made == pickup and result == :outcome(outcome)
    }
  }

  match update {
    :change(change) => :outcome(@apply(change))
    :book(pickup, wanted) => :booking(@book(pickup, wanted))
    :assign(pickup, id) => :booking(@assign(pickup, id))
    :release(pickup) => :outcome(@release(pickup))
  }
}

pub fn Draft.apply(edit self, change: Change) -> Outcome {
  claim result == change.outcome((old @index.latest).get(change.car_id()))
  spec effect = change.effect((old @index).status(change.car_id()))
  claim @index.follows(old @index, effect)

  // Every change that's accepted goes to the journal, and no other does.
  claim @unsaved == old @unsaved + effect

  outcome = @index.apply(change)
  if outcome is :ok { @unsaved.push(@index.status(change.car_id())) }
  outcome
}

pub fn Draft.book(edit self, pickup: PickupId, wanted: Nearest) -> CarId? {
  claim (old @index).is_car_for(pickup, wanted, result)
  claim @index.bookings.cars.get(pickup) == result
  spec effect = (old @index).booking_effect(pickup, result)
  claim @index.follows(old @index, effect) and @unsaved == old @unsaved + effect

  had_a_car = @index.bookings.cars.has(pickup)
  id = try @index.book(pickup, wanted)
  if not had_a_car { @unsaved.push(@index.status(id)) }
  id
}

// The release and the booking are in one turn's batch, so a crash keeps both or neither.
pub fn Draft.assign(edit self, pickup: PickupId, id: CarId) -> CarId? {
  claim if (old @index).can_assign(pickup, id) { result == id } else { result is none }
  spec effect = (old @index).assignment_effect(pickup, id)
  claim @index.follows(old @index, effect) and @unsaved == old @unsaved + effect

  earlier = @index.bookings.cars.get(pickup)
  booked = try @index.assign(pickup, id)
  if earlier != booked {
    if earlier is some(released) { @unsaved.push(@index.status(released)) }
    @unsaved.push(@index.status(booked))
  }

  booked
}

pub fn Draft.release(edit self, pickup: PickupId) -> Outcome {
  claim result == if (old @index.bookings.cars).has(pickup) { :ok } else { :missing }
  spec effect = (old @index).release_effect(pickup)
  claim @index.follows(old @index, effect) and @unsaved == old @unsaved + effect

  id = @index.release(pickup) else return :missing
  @unsaved.push(@index.status(id))
  :ok
}

// ## For the store, before and after a turn's requests

// These changes are in the journal already, so they aren't queued.
pub fn Draft.replay_all(edit self, changes: [Status]) -> Bool { @index.replay_all(changes) }

pub fn Draft.mark_saved(edit self) { @unsaved.clear() }
