{"last_opened":"your_own","games":[{"chapter":"first_pot","place":{"land":{"squares":["tree","grass","grass","grass","grass","grass","grass","grass","grass","grass","grass","grass","grass","tree","grass","fence","fence","fence","fence","fence","fence","grass","grass","tree","grass","home","grass","grass","grass","fence","home","yard","yard","home","fence","grass","grass","grass","grass","grass","grass","home","grass","fence","yard","yard","yard","yard","fence","grass","grass","grass","lane","grass","grass","grass","grass","fence","home","yard","yard","tree","fence","grass","plot","grass","lane","grass","grass","tree","grass","fence","fence","gate","fence","fence","fence","grass","grass","grass","lane","grass","grass","grass","lane","lane","lane","lane","lane","lane","lane","lane","lane","lane","lane","lane","lane","lane","grass","grass","grass","home","grass","tree","grass","grass","grass","home","grass","grass","grass","grass","tree","grass","grass","grass","grass","grass","grass","grass","grass","grass","grass","home","grass","tree"]},"circles":[{"members":[{"household":{"name":"Almaz","about":"Bakes injera early, and sleeps early","free":["afternoon"]},"spot":30,"hosted_on":1},{"household":{"name":"Mulu","about":"Weaves cotton in Shiro Meda","free":["afternoon","evening"]},"spot":33,"hosted_on":0},{"household":{"name":"Yonas","about":"Plays the masinko until late","free":["noon","afternoon"]},"spot":58,"hosted_on":0},{"household":{"name":"Genet","about":"Sells greens early and late","free":["noon","afternoon"]},"spot":101,"hosted_on":0}]},{"members":[{"household":{"name":"Tigist","about":"Comes home from the night ward at dawn","free":["morning"]},"spot":25,"hosted_on":1},{"household":{"name":"Selam","about":"Works the late shift at the airport","free":["morning","noon"]},"spot":41,"hosted_on":0}]},{"members":[{"household":{"name":"Kebede","about":"Lays cobblestones until dusk","free":["evening"]},"spot":107,"hosted_on":1},{"household":{"name":"Chaltu","about":"Sells spices in Merkato all day","free":["evening"]},"spot":123,"hosted_on":0}]}],"day":1}},{"chapter":"your_own","place":{"land":{"squares":["tree","grass","grass","grass","grass","grass","grass","grass","grass","grass","grass","stream","grass","tree","grass","fence","fence","fence","fence","fence","grass","grass","grass","grass","grass","stream","grass","grass","grass","fence","grass","grass","grass","fence","grass","grass","tree","grass","grass","stream","grass","grass","grass","fence","grass","grass","grass","fence","home","home","grass","grass","grass","stream","grass","grass","grass","fence","fence","gate","fence","fence","grass","grass","grass","grass","grass","stream","grass","grass","lane","lane","lane","lane","lane","lane","lane","lane","lane","lane","lane","bridge","lane","lane","grass","grass","grass","grass","grass","grass","grass","lane","grass","grass","stream","stream","grass","grass","grass","grass","grass","grass","grass","grass","grass","lane","grass","grass","stream","grass","grass","grass","tree","grass","grass","grass","grass","grass","grass","lane","grass","grass","stream","grass","grass","tree"]},"circles":[{"members":[{"household":{"name":"Tigist","about":"Comes home from the night ward at dawn","free":["morning"]},"spot":48,"hosted_on":1},{"household":{"name":"Dawit","about":"Drives a taxi from noon to midnight","free":["morning"]},"spot":49,"hosted_on":0}]}],"day":1}}],"won":["first_pot"]}
