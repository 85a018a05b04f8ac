# Duplicated Item Detector
Collects item events from a game's world servers over TCP, to find the items that were duplicated.
