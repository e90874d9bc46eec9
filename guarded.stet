// This file has nothing to import. It makes `stet prove` check every public call for overflows and
// bad indexes, even a generic one that nothing calls yet.

// Only a pub module's `must` line reaches such calls. The line isn't in tilemap.stet because there
// it would bind each user's release too, which can't use the package's claims, and so would fail.
pub module

must only panic explicitly

import ./proved
