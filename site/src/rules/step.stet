// The two ways to get on with a ledger.
import json { Json }
import ./cast { Deal, Person }

// A deal to settle, or someone whose habit is to be proved in their dossier.
pub type Step = deal(Deal) | dossier(Person)

// A save has just the deal's number or the person's name.
pub Step is Json { tag = :untagged }
