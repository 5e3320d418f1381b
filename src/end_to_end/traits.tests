// Traits, the columns that have no enrollment totals.
import server/scenarios
import ./campuses { housing_campus }
import ./helpers { Campus, question }

test "a trait is merged and printed as a variable is, but only under Results" with scenarios {
  without_trait = Campus { ..housing_campus(), traits: [], merges: Map() }.report()
  report = housing_campus().asking([question("belong", by: ["housing"])]).report()
  expect report.starts_with("{without_trait}\nResults\n")
  expect report.ends_with("""
    or with one other breakdown of the question.

    belong
    Group                          Answered  Effective  Answer  Estimate  Margin
    All students                         29       26.6  Yes        57.5%   ±18.5
                                                        No         42.5%   ±18.5
    housing: Commuter                    10        9.2  Yes        34.1%   ±30.8
                                                        No         65.9%   ±30.8
    housing: Campus + Greek house        14       13.4  Yes        79.8%   ±26.7
                                                        No         20.2%   ±26.7
    housing: Not given                    5        4.6  Yes        57.5%   ±37.0
                                                        No         42.5%   ±37.0

    """)
}
