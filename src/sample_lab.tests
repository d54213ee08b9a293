// A small lab that many scenes start from.
import server/scenarios { TestClient }
import ./helpers { add_researcher, add_set, add_study, excluded_by, merge, sign_up, take_part }

// The ids of its picture sets.
pub const faces = 1
pub const houses = 2

// The ids of its studies.
pub const recall = 1
pub const names = 2
pub const scenes = 3

// Recall and Names need Faces unfamiliar, and Scenes needs Houses. Each has one place in AB and one
// in BA. Volunteers 1 to 4 have signed up. Returns the researcher. Every race that starts here is
// tried in fewer orders if this does more.
pub fn new_lab() -> TestClient {
  ann = add_researcher("ann")
  expect ["Faces", "Houses"].map(name => add_set(name)) == [faces, houses]
  expect [faces, faces, houses].map(set => add_study(ann, unfamiliar: [set], places: 1))
    == [recall, names, scenes]
  expect ["kim", "kit", "lee", "max"].map(name => sign_up(name)) == [1, 2, 3, 4]
  ann
}

// The ids of the two sessions in `lab_after_a_merge`.
pub const in_recall = 1
pub const in_names = 2

// Volunteer 1 attends Recall on day 2, and volunteer 2 attends Names on day 9 and is merged into 1.
pub fn lab_after_a_merge() -> TestClient {
  ann = new_lab()
  expect (take_part(1, recall, day: 2), take_part(2, names, day: 9)) == (in_recall, in_names)
  expect excluded_by(merge(1, 2)) == [in_names]
  ann
}
