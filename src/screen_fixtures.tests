// What the tests of the planner's screens share.
import test_tabs { BrowserTab, css }

pub const truth_box = "Guests who are told this"
pub const first_box = "Cover 1 is told to"
pub const second_box = "Cover 2 is told to"

// The verdict on Nora's drinks, if she has an escort and nothing is in the way.
pub const works = "This works. Set off from Inn by 5:30 pm."

// Types a guest's name into a box, or just a part of it, and clicks them in its list.
pub fn pick(tab: BrowserTab, box: Str, name: Str, part: Str? = none) {
  tab.type(box, part else name)
  tab.click(css("[role=option]", text: name))
}

// Opens the Checks screen, and reads its list.
pub fn warnings(desk: BrowserTab, id: Str) -> List<Text> {
  desk.visit("/plan/{id}/checks")
  desk.texts(css(".problem"))
}
