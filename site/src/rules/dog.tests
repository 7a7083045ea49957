type Contact = on_nose | beside | away

fn patch(number: Int) -> PatchId {
  PatchId { glass: Hook.all[number % 2], route: Route {}.then(number / 2) }
}

// Each text is one patch's story, with a letter for each moment: on the Nose, beside it, or away.
fn stirs_for(stories: [Str]) -> Int {
  var dog = Dog()
  for moment in 0..stories[0].size {
    var on_nose = Set<PatchId>(), beside = Set<PatchId>()
    for number, story in stories {
      if story[moment] == 'N' { on_nose.add(patch(number)) }
      if story[moment] == 'b' { beside.add(patch(number)) }
    }

    dog.feel(on_nose, beside)
  }

  dog.stirs
}

expect stirs_for(["..bbb.."]) == 0
expect stirs_for([".N."]) == 1
expect stirs_for(["N".repeat(5000)]) == 1
expect stirs_for([".bNbNbNb."]) == 1
expect stirs_for([".NN.bNN."]) == 2

// A patch counts even if the nose is lit already, or another arrives with it.
expect stirs_for(["NNNNN", ".N.N."]) == 3
expect stirs_for([".N.", ".N.", ".N."]) == 3
expect stirs_for(["NN..", "..NN"]) == 2

test "the dog stirs once for each unbroken stay that touches its nose" (
  moments: List<[Contact; 3]>,
) {
  var stories: List<Text> = ["", "", ""]
  for contacts in moments {
    for number, contact in contacts { stories[number].add(["N", "b", "."][Int(contact)]) }
  }

  visits = stories.sum(story => story.split('.').list().count(stay => stay.has('N')))
  expect stirs_for([stories[0], stories[1], stories[2]]) == visits
}

test "each stir is put down to the glass whose patch arrived" {
  var dog = Dog()
  dog.feel(Set.of([patch(0), patch(1), patch(2)]), Set())
  dog.feel(Set.of([patch(1), patch(4), PatchId { ..patch(0), glass: :six }]), Set.of([patch(3)]))
  expect Hook.all.map(hook => dog.stirs_by(hook)) == [3, 1, 0, 0, 0, 1] and dog.stirs == 5
}
