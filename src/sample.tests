import test_tabs { css }
import server/scenarios
import ./account { joined }
import ./main { play }

test "the sample has one problem, and Nora is in on just one surprise" with scenarios, test_tabs {
  play(() => {
    tab = joined("ann").open_tab("/")
    tab.click("Try a sample")
    expect tab.is_visible("Saturday, April 3, 2027")
    expect tab.texts(css(".stats dd")) == ["8", "9 of 10", "3", "1"]

    tab.click("Surprises")
    expect tab.texts(css("article hgroup > *")) == [
      "For Nora and Sam",
      "Sunset cruise",
      "Friday, Apr 2 at 6:30 pm, Lantern Pier",
      "For Rosa",
      "Rosa's 80th birthday toast",
      "Saturday, Apr 3 at 5:00 pm, Orchard Barn",
      "For Nora",
      "Hot-air balloon",
      "Sunday, Apr 4 at 9:00 am, Skylark Meadow",
    ]

    expect tab.texts(css(".secret")).map(it => Text(it.cut_text("m. ").1 else never)) == [
      "Set off from Willow Spa by 6:15 pm. Priya is there from the start, at 5:15 pm.",
      "Set off from The Heron Inn by 6:10 pm. Theo picks them up at 6:10 pm.",
      "They'll be at Orchard Barn from 5:00 pm.",
      "Set off from The Heron Inn by 8:30 am. Sam is there from the start, at 8:15 am.",
    ]

    tab.click("Guests")
    expect tab.texts(css("tbody tr > :nth-child(3)")) == ["6", "8", "6", "10", "8", "8", "8", "7"]
    expect tab.texts(css("tbody tr > :nth-child(4)")).filter(it => not it.is_blank())
      == ["Sunset cruise, Hot-air balloon", "Rosa's 80th birthday toast", "Sunset cruise"]
    tab.click("See Nora's itinerary")
    expect tab.texts(css(".slot h3")) == [
      "Welcome lunch",
      "Spa afternoon",
      "Manicure, then supper outside",
      "Hair and makeup",
      "The ceremony",
      "Rosa's 80th birthday toast",
      "Dinner and dancing",
      "Coffee and a river walk",
      "Farewell brunch",
    ]
    expect tab.texts(css(".secret strong")) == ["Don't tell Rosa!"]
    expect tab.count(css(".updated")) == 0
  })
}

test "README.md's example shows Nora her cover story, and then the cruise"
    with scenarios, test_tabs {
  play(() => {
    tab = joined("ann").open_tab("/")
    for control in ["Try a sample", "Guests", "See Nora's itinerary"] { tab.click(control) }
    expect tab.texts(css(".slot h3"))[2] == "Manicure, then supper outside"
    expect tab.texts(css(".when"))[2] == "5:15 pm to 8:00 pm"
    expect tab.texts(css(".where"))[2] == "Willow Spa, 3 Bath Street"
    expect not tab.screen().contains("cruise")

    for control in [
      "Surprises",
      "Reveal Sunset cruise",
      "Reveal it",
      "Guests",
      "See Nora's itinerary",
    ] {
      tab.click(control)
    }

    expect tab.texts(css(".slot h3"))[2] == "Sunset cruise"
    expect tab.texts(css(".surprise")) == [
      "Surprise! Forget “Manicure, then supper outside”. If you're at Willow Spa, leave by 6:15 pm.",
    ]
  })
}

test "clicking and typing at random never breaks a planner's screen" with scenarios, test_tabs {
  set_time_limit(2m)
  play(() => {
    tab = joined("ann").open_tab("/")
    tab.click("Try a sample")
    tab.click(each("Checks", "Surprises", "Guests", "Places", "New event", "Edit Sunset cruise"))
    tab.run_random_steps(40)
  })
}
