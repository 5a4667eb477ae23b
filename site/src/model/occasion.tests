import ./fixtures { march, roll_of }

test "an absence covers its first and last days, and only its own person" {
  [anna, bert] = roll_of([(10, "Anna* Bert")]).people else panic("there are two")
  trip = Absence { id: 1, person: anna.id, excuse: :business_trip, from: march(8), to: march(10) }
  days_absent = List.filled_by(31, i => i + 1).filter(day => {
    Occasion { day: march(day), absences: [trip] }.obstacle(anna) == :absent(trip)
  })

  expect days_absent == [8, 9, 10]
  expect Occasion { day: march(9), absences: [trip] }.obstacle(bert) is none
}
