// The amendments that are written in one pass, which are an Act's provisions and the later law that
// a new section takes over, and what becomes of them.
import ./dates { Day }
import ./render
import ./tree { Address, Scope, Version, address_of, version_of }

// An amendment on its way down the tree, to the versions of its section that it goes in.
pub data Pending {
  source: Str,           // The text that it's written in.
  origin: [Scope],       // The versions that lead to it where it's written, and then itself.
  days: List<Day> = [],  // Those of its days to place that lead to the section at hand.
  role: Role,
  provision: Size = 0,  // In an Act, the position of the provision that answers for it.
}

pub type Role =
  | provision(may_add_names: Bool)  // It's one of an Act's own, and has to be written.
  | taken  // It's been taken over, and has to be written.
  | in_place  // It stays where it's written, unless it reaches a version that's being added.
  // The same, but it's written in the value of a provision, whose path has `depth` names.
  | in_value(provision: Size, depth: Size)

pub fn Pending.is_due(self) -> Bool { @role is :provision(_) | :taken }

pub fn Pending.is_provision(self) -> Bool { @role is :provision(_) }

pub fn Pending.is_in_value_of(self, other: Pending) -> Bool {
  other.is_provision() and @role is :in_value(provision, _) and provision == other.provision
}

pub fn Pending.may_add_names(self) -> Bool { @role is :provision(true) | :taken }

pub fn Pending.version(self) -> read Version { version_of(@origin) }

pub fn Pending.address(self) -> Address { address_of(@origin) }

pub data Outcome {
  written: Set<Address> = Set(),  // The provisions that aren't already wherever they go.
  taken: Set<Address> = Set(),    // The later law that's taken over.
  // The later law that goes in an Act's sections, or is there already.
  reached: Set<Address> = Set(),
  obstacles: Map<Obstacle, Text> = Map(),  // With the reason for each.
}

// An amendment that can't be written, with the provision that answers for it.
pub data Obstacle { provision: Size, amendment: Address }

// Only the first reason for an obstacle is kept.
pub fn Outcome.refuse(edit self, amendment: Pending, reason: Str) {
  address = amendment.address()
  subject = if amendment.is_provision() {
    ""
  } else {
    "{render.address(address)} can't be taken over: "
  }

  _ = @obstacles.get_or_insert(
    Obstacle { provision: amendment.provision, amendment: address },
    subject + reason,
  )
}
