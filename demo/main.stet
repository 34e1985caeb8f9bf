// A program that uses the package. Four people hold four of five offices, and two more have
// arrived.
import circles { Market, Person }

fn main() {
  market = Market {
    items: ["attic", "basement", "corner", "den", "garden"],
    people: [
      Person { name: "Ann", holds: "attic", ranking: ["basement"] },
      Person { name: "Bo", holds: "basement", ranking: ["corner", "attic"] },
      Person { name: "Cy", holds: "corner", ranking: ["corner", "garden"] },
      Person { name: "Di", holds: "den", ranking: ["attic", "garden"] },
      Person { name: "Eve", ranking: ["corner", "den", "garden"] },
      Person { name: "Flo", ranking: ["garden"] },
    ],
    priority: ["Eve", "Flo", "Ann", "Bo", "Cy", "Di"],
  }

  outcome = circles.reassign(market)
  for position, circle in outcome.circles { Console.print("Circle {position + 1}: {circle}") }

  Console.print("")
  for _, explanation in outcome.explanations { Console.print("{explanation}") }
}
