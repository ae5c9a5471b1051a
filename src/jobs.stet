// What a programmer can be told to do, and the tasks that come of it each week.
import ./bakers { Baker }
import ./product { Part }
import ./team { Programmer }

// A job may name a target. Without one, or once that's done, the programmer chooses.
pub type Job = features(Part?) | tests(Part?) | cleanup(Part?) | complaints(Lead?)

// A complaint's number, and the part in which the player wants the first look.
pub data Lead { number: Int, hunch: Part? = none }

pub type Task =
  | build(Part)
  | test(Part)
  | clean(Part)
  | investigate(Lead)
  | house_call(Purpose)
  | idle

// A house call installs the latest release in person, either for the writers of a complaint or as a
// delivery to the baker who has a promise.
pub type Purpose = complaint(number: Int) | delivery(Baker)

pub data Duty { who: Programmer, task: Task }

// A delivery takes the place of its courier's job for one week.
pub data Delivery { courier: Programmer, host: Baker }
