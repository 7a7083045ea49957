// Tells the dog about the light that the pendants are casting.
import ./contact { Contact }
import ./dog { Dog, PatchId }
import ./pendant { Hook, Pendant }

pub fn tell(edit sleeper: Dog, pendants: [Pendant]) {
  proved require pendants.size == 6
  claim has_felt(old sleeper, sleeper, pendants)

  var on_nose = Set<PatchId>(), beside = Set<PatchId>()
  for done, glass in Hook.all {
    invariant every id: PatchId {
      on_nose.has(id) == (Int(id.glass) < done and lies(pendants, id, :on_nose))
        and beside.has(id) == (Int(id.glass) < done and lies(pendants, id, :beside))
    }

    contacts = pendants[Int(glass)].cast.contacts
    spec (on_nose_before, beside_before) = (on_nose, beside)
    for at, (route, contact) in contacts {
      invariant every id: PatchId {
        if id.glass == glass {
          on_nose.has(id) == contacts[..at].has((id.route, Contact.on_nose))
            and beside.has(id) == contacts[..at].has((id.route, Contact.beside))
        } else {
          on_nose.has(id) == on_nose_before.has(id) and beside.has(id) == beside_before.has(id)
        }
      }

      match contact {
        :on_nose => on_nose.add(PatchId { glass, route })
        :beside => beside.add(PatchId { glass, route })
        :away => continue
      }
    }
  }

  sleeper.feel(on_nose, beside)
}

// A patch is with the dog if it's on her nose, or was with her and is still beside it. She has
// stirred once for each that wasn't with her before.
pub spec fn has_felt(before: Dog, after: Dog, pendants: [Pendant]) -> Bool {
  after.stirs == before.stirs + after.lingering.count(id => not before.lingering.has(id))
    and every id: PatchId {
      after.lingering.has(id)
        == (lies(pendants, id, :on_nose)
          or before.lingering.has(id) and lies(pendants, id, :beside))
    }
}

// The dog has felt every patch that's on her nose, and has let go of every one that has left.
pub spec fn is_up_to_date(sleeper: Dog, pendants: [Pendant]) -> Bool {
  every id: PatchId {
    if sleeper.lingering.has(id) {
      lies(pendants, id, :on_nose) or lies(pendants, id, :beside)
    } else {
      not lies(pendants, id, :on_nose)
    }
  }
}

// Whether a patch is being cast, and has this contact with the nose.
pub spec fn lies(pendants: [Pendant], id: PatchId, contact: Contact) -> Bool {
  Int(id.glass) < pendants.size and pendants[Int(id.glass)].cast.contacts.has((id.route, contact))
}
