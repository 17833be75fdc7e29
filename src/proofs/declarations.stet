// What follows from the definitions of copying and of kin.
part of declarations

pub proof fn Declarations.copies_through_a_copier(self, source: Str, original: Str) {
  claim @copies(source, original) == any copier: Text {
    @copiers.has(original, copier) and @originals.reaches(source, copier)
  }

  @originals.first_step(source, original)
  @originals.last_step(source, original)
}

// A name has an origin in common with its own copiers, and with all that its originals do.
pub proof fn Declarations.origins_are_inherited(self, name: Str, source: Str) {
  spec is_below = source == name or @copies(source, name)
  claim @have_one_origin(name, source)
    == (is_below or any original: Text {
      @originals.has(name, original) and @have_one_origin(original, source)
    })

  claim every original: Text {
    if is_below and @originals.has(name, original) { @have_one_origin(original, source) }
  }

  @originals.first_step(source, name)
  @originals.first_step(name, name)
  prove every origin: Text {
    @originals.reaches(name, origin)
      == (name == origin or any next: Text {
        @originals.has(name, next) and @originals.reaches(next, origin)
      })
  } by {
    @originals.first_step(name, origin)
  }

  prove every original: Text {
    if is_below and @originals.has(name, original) { @have_one_origin(original, source) }
  } by {
    @originals.last_step(source, original)
  }
}

pub proof fn Declarations.kin_facts(self, a: Str, b: Str) {
  claim @are_kin(a, b) == @are_kin(b, a)
  claim if @copies(a, b) { @are_kin(a, b) and not @first_hand.has(a) }
  claim if @are_kin(a, b) { @links(a) and @links(b) }
  claim if @are_kin(a, b) and @first_hand.has(b) { @copies(a, b) }

  @origins_are_inherited(b, a)
  @copies_through_a_copier(a, b)
  @copies_through_a_copier(b, a)
}
