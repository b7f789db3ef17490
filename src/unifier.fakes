// The two unifiers give the same answers, so only this can tell a test which one gave them.
pub fn is_untouched(direct: Direct) -> Bool { direct.parts.is_empty() }
