// Makes `stet prove` check every public call for overflows and bad indexes, even a generic one that
// nothing calls yet. Only a pub module's `must` line reaches such calls.

// This has to stay in a folder that users don't get. In tilemap.stet the line would bind their
// releases, which then fail, and in a file beside it `stet add` would spend a minute on proofs.
pub module

must only panic explicitly

// Import any new public module here, or its calls won't be checked.
import ../proved
