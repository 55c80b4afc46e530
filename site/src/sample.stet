// The night that the page opens with. Its draw puts housemates together, to show the advice.
import ./rules/journal { Journal }
import ./rules/players { Player }

pub fn sample_night() -> Journal {
  Journal {
    roster: [
      Player { name: "Mina", rating: 1840, household: "Park" },
      Player { name: "Dmitri", rating: 1790 },
      Player { name: "Ada", rating: 1745, household: "Okafor" },
      Player { name: "Theo", rating: 1730 },
      Player { name: "Lucía", rating: 1680, household: "Reyes" },
      Player { name: "Sam", rating: 1640 },
      Player { name: "Priya", rating: 1610 },
      Player { name: "Jun", rating: 1575, household: "Park" },
      Player { name: "Walt", rating: 1540 },
      Player { name: "Noor", rating: 1500 },
      Player { name: "Bea", rating: 1460 },
      Player { name: "Mateo", rating: 1410, household: "Reyes" },
      Player { name: "Chidi", rating: 1350, household: "Okafor" },
    ],
  }
}
