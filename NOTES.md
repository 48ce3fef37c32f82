# Notes

## Open questions
- Is a set always three exposures? This assumes so. A bracket of five gives at most one complete set, and its other frames are listed as incomplete.
- The spec gives no format for the records or the calendar, and doesn't say who picks the editor. Here a record is `key: value` lines, and the calendar is a CSV file whose bookings each name a camera and an editor.

## What must always hold
1. No image belongs to two sets.
2. No set mixes cameras.
3. Editors get only complete sets, and any other set is listed with the exposures that it lacks. No image is dropped.
4. A set goes to the appointment at which it was shot. If that's in doubt, it waits.
5. Uploading a card again creates no extra work.
6. An old set is explicitly withdrawn before its replacement appears.
7. A crash or a power cut neither loses a set nor delivers one twice.
