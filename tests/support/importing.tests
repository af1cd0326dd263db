// Stet's limits on a package only apply in a program that has imported it. test/imported.sh runs
// these tests again in one, and makes this true there.
pub const is_imported = false
