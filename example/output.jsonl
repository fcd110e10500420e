{"type":"trip","at":"2027-01-05T08:16:00.000Z","tag":"car","id":"dbeda3f87d897e887fc4968f52a82104","passages":[{"time":"2027-01-05T08:00:00.000Z","gantry":"A"},{"time":"2027-01-05T08:02:00.000Z","gantry":"B"}]}
{"type":"trip","at":"2027-01-05T08:18:00.000Z","tag":"car","id":"afe623da6c897be66d3467a7ab882850","passages":[{"time":"2027-01-05T08:06:00.000Z","gantry":"D"},{"time":"2027-01-05T08:08:00.000Z","gantry":"E"}]}
{"type":"unmatched","at":"2027-01-05T08:25:00.000Z","tag":"van","id":"f22ac745ff8c29282f167b00111c8bbc","passages":[{"time":"2027-01-05T08:10:00.000Z","gantry":"C"}]}
{"type":"amendment","at":"2027-01-05T11:00:00.000Z","tag":"car","replaces":["dbeda3f87d897e887fc4968f52a82104","afe623da6c897be66d3467a7ab882850"],"trips":[{"id":"adee2e3a0dc4ca0198b932e37a2bb22e","passages":[{"time":"2027-01-05T08:00:00.000Z","gantry":"A"},{"time":"2027-01-05T08:02:00.000Z","gantry":"B"},{"time":"2027-01-05T08:04:00.000Z","gantry":"C"},{"time":"2027-01-05T08:06:00.000Z","gantry":"D"},{"time":"2027-01-05T08:08:00.000Z","gantry":"E"}]}],"unmatched":[]}
