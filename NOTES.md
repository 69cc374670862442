# Notes

## Open questions about the spec
- **What is a surface's limit?** It's taken as the most radiant heat, in W/m², that the heaters may add at any point of the surface. It isn't a temperature, a humidity or a dose over the night.
- **What is sleeping warmly?** The committee gives a target in W/m² for the floor where guests sleep. The warmth of the air isn't modelled.
- **Who proposes the layouts?** The command searches those that the committee's mounting places allow, and also compares any that the committee lists.
- **What are "whole watts"?** Both readings hold: ratings are whole numbers, and all of a rating counts against the supply, not just the radiant part.

## Rules that must always hold
1. A heater goes only at a mounting place where we allow that heater, and no place gets two.
2. The heaters of a layout never draw more watts than our supply.
3. No recommended layout puts more heat on any part of a carving or panel than our limit for it.
4. The fast exchange totals match a plain calculation within the stated tolerance.
5. No heat is invented or lost: what the heaters radiate is what the room absorbs.
6. We aren't told to pay more, or sleep colder, than another safe layout would have us, unless the report says that its search was cut short.
