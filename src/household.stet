// What's saved about a sale's groups.
import ./grouping { Doubt }

// Where grouping put an entry. Its group and its payer are each named after their first entry.
pub data Match { group: Text, payer: Text }

// A doubtful group.
pub data Review { doubt: Doubt }
