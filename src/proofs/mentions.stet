// Proves what MENTIONS lists. Nothing calls this code. These aren't claims of `State.mentions_of`,
// since privacy.stet has to see its body.
part of state

// It's an accepted story, or one of the writer's own drafts, just as it's saved.
spec fn State.shows(self, writer: Str, version: Version) -> Bool {
  match version.stage {
    :accepted => identical(@accepted.row(version.name), some(version.story))
    :draft =>
      identical(@drafts.row(version.name), some(version.story)) and version.story.writer == writer
  }
}

// Any accepted story has a list. Each row quotes a statement that leans on that story, and none
// that the writer may read is left out.
pub fn mentions_are_all_listed(state: State, writer: Str, story: Name) -> ProofOnly<Bool>
    fails nothing {
  claim result

  rows = state.mentions_of(writer, story) catch _ {
    return proof_only(not state.accepted.has(story))
  }

  accepted =
    state.accepted_entries().map(it => Version { name: it.name, stage: :accepted, story: it.story })
  versions = accepted + state.own_drafts(writer)
  prove every version: Version {
    if state.shows(writer, version) {
      any listed in versions { identical(listed, version) }
    }
  }

  prove every version in versions { state.shows(writer, version) }

  proof_only(
    state.accepted.has(story)
      and every row in rows {
        any version: Version {
          state.shows(writer, version) and version.explains(row, story)
        }
      }
      and every version: Version {
        if state.shows(writer, version) { version.is_covered_by(rows, story) }
      }
  )
}
