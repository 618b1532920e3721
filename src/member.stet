// A homebound member and their wishes.
import json { Json }
import time { Date }
import server/store
import ./calendar { Weekday }

type Name = Text where not it.is_blank() and it.char_count() <= 100, "must have 1 to 100 characters"

type Address = Text
  where not it.is_blank() and it.char_count() <= 500, "must have 1 to 500 characters"

pub type Note = Text where it.char_count() <= 2_000, "must have at most 2,000 characters"
pub type Gap = Int where 1 <= it <= 366
type GoodDays = List<Weekday> where 1 <= it.size <= 7, "must have 1 to 7 days"
type Avoided = List<Text> where it.size <= 100, "must have at most 100 people"
type CircleLimit = Int where 1 <= it <= 100

pub data Wishes {
  every_days: Gap,
  good_days: GoodDays,
  circle_limit: CircleLimit,
  avoid: Avoided = [],      // the ids of people whom they'd prefer not to see
  is_paused: Bool = false,  // They want no visits for now, as while they're in hospital.
}

// What a coordinator records. `notes` are for visitors, as in "use the side door".
pub data Profile { name: Name, address: Address, notes: Note = "", wishes: Wishes }
pub Profile is Json

pub type Member { pub readonly profile: Profile, pub readonly added_on: Date }
pub Member is store.Row

pub fn Member.new(take profile: Profile, today: Date) -> Member {
  Member { profile, added_on: today }
}

pub fn Member.revise(edit self, take profile: Profile) { @profile = profile }
