// Keeps the server's library in step with the plain model's, and compares their answers.
import json
import random { Rng }
import server/scenarios { TestClient }
import ../helpers { make_sequence, post_seam, put_fixture, sequence_path }
import ../model

// Replaces a seam. That also moves its row, so that the table doesn't stay in order of id.
pub fn change_any_seam(client: TestClient, edit rng: Rng, edit library: [model.Stored]) {
  draft = model.any_draft(edit rng, library)
  edit seam = library[rng.below(library.size)]
  seam.draft = draft
  expect client.put("/seams/{seam.id}", json.encode(seam.draft)).status() == 200
}

pub fn fill_library(client: TestClient, edit rng: Rng) -> List<model.Stored> {
  for (name, safe_height) in model.fixtures { _ = put_fixture(client, name, safe_height) }

  var library = List<model.Stored>()
  for _ in 0..30 {
    draft = model.any_draft(edit rng, library)
    library.push(model.Stored { id: post_seam(client, draft).int_at("id"), draft })
  }

  for _ in 0..10 { change_any_seam(client, edit rng, edit library) }
  library
}

pub fn compare_with_model(client: TestClient, request: model.Request, library: [model.Stored]) {
  made = make_sequence(client, request.filter(), request.sort(), request.height())
  expect made.json_at("steps") == request.steps_json(library)
  expect client.get("{sequence_path(made)}/sheet.csv").bytes() == request.sheet(library).bytes
}
