// The shows on offer, and the codes that name them in a link.
import random
import time
import ./light { Lamp, Trio }
import ./shows { Bill, Spare, are_different }
import ./subjects { Subject }

pub data Billing { key title: Text, bill: Bill }

// Fewer trios fit each show than the one before.
pub const season: List<Billing> = [
  billing("Opening Night", :bird, :tool, :fruit, 1),
  billing("The Gold Rush", :gem, :metal, :weather, 2),
  billing("Carnival", :instrument, :dance, :city, 1),
  billing("The Dawn Chorus", :flower, :tree, :bird, 2),
  billing("Market Day", :spice, :vegetable, :fruit, 0),
  billing("Harbor of Horrors", :city, :monster, :boat, 1),
  billing("The Haunted Mine", :tool, :monster, :gem, 1),
  billing("The Walled Garden", :flower, :tree, :insect, 1),
  billing("The Marching Band", :garment, :instrument, :metal, 1),
  billing("Down by the River", :dog, :mammal, :fish, 1),
  billing("The Tempest", :boat, :fish, :weather, 0),
  billing("The Spice Route", :spice, :city, :boat, 0),
]

fn billing(title: Str, red: Subject, green: Subject, blue: Subject, spare: Spare) -> Billing {
  Billing { title, bill: Bill { subjects: Trio { red, green, blue }, spare } }
}

pub fn place_in_season(bill: Bill) -> Int? { season.find_where(entry => entry.bill == bill) }

pub fn next_in_season(bill: Bill) -> Bill? { season.get((try place_in_season(bill)) + 1)?.bill }

pub fn surprise(seed: Int) -> Bill {
  var rng = random.new(seed)
  drawn = rng.sample(Subject.all, 3)
  Bill { subjects: Trio { red: drawn[0], green: drawn[1], blue: drawn[2] }, spare: 1 }
}

// Everyone gets the same show on the same date.
pub fn nightly(date: time.Date) -> Bill {
  surprise((Int(date.year) * 100 + date.month) * 100 + date.day)
}

// A code looks like "bird-tool-fruit-1".
pub fn code_of(bill: Bill) -> Text {
  names = Lamp.all.map(lamp => bill.subjects.at(lamp).name)
  "{names.join("-")}-{bill.spare}"
}

pub fn parse_code(code: Str) -> Bill? {
  [red, green, blue, spare] = code.split('-').list() else return none
  subjects = Trio {
    red: try Subject.from_name(red),
    green: try Subject.from_name(green),
    blue: try Subject.from_name(blue),
  }

  if not are_different(subjects) { return none }
  Bill { subjects, spare: try Spare.of(try spare.to_int()) }
}

// Such as "a bird, a tool and a fruit".
pub fn request_of(bill: Bill) -> Text {
  "{bill.subjects.red.request}, {bill.subjects.green.request} and {bill.subjects.blue.request}"
}
