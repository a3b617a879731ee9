// How a singer's section would stand at one rehearsal, if their request were granted.
import ./values { Voice }

// Of those who are `called`, `left` would still be expected, and `asked` of those have asked too.
pub data Headcount { key rehearsal_id: Text, voice: Voice, called: Size, left: Size, asked: Size }

pub fn Headcount.is_thin(self) -> Bool { 2 * @left < @called }
