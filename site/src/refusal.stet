// What a change, an import or an export fails with. The reason is a sentence for the farmer.
pub data Refusal { reason: Text }
